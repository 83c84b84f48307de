// Every report, which anyone may read.
import extra/data_table { Query }
import ../../src/reports
import ./layout { Layout }
import ./practice_controls { PracticeBanner }
import ./report_log { ReportLog }
import ./which_river { RiverReply }

view LogScreen(edit page: Int = 1, edit page_size: Int = 25) at "/log" in Layout {
  live log = await Server.reports.log(none, Query { page: @page, page_size: @page_size })

  <title>"Log of reports"</title>
  <PracticeBanner river={@log.river()}/>
  <hgroup>
    <h1>"Log of reports"</h1>
    <p>"In order of when the river was seen, latest first. Times are Alaska time."</p>
  </hgroup>
  <ReportLog log={@log} on.query={(@page, @page_size) = (value.page, value.page_size)}/>
}
