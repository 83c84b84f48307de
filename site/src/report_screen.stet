// Where an observer says what the river is doing.
import ../../src/reports
import ./layout { Layout }
import ./practice_controls { PracticeBanner }
import ./report_form { ReportForm }
import ./which_river { RiverReply }

view ReportScreen() at "/report" in Layout {
  live mine = await Server.reports.my_points()

  <title>"Report"</title>
  <PracticeBanner river={@mine.river()}/>
  <div class="stack narrow-screen">
    <h1>"What is the river doing?"</h1>
    if @mine.points.is_empty() {
      <p class="empty">"You aren't assigned to a point. Ask a coordinator to add you."</p>
    } else {
      <ReportForm points={@mine.points}/>
      <p class="muted">"Sent one by mistake? " <a href="/log">"Withdraw it in the log."</a></p>
    }
  </div>
}
