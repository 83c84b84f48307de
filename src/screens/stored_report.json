{"id":"bc5c58d6-108a-44cc-9317-f4255aa85cb2","place":"/report#report","path":"/report","key":"1[]","presets":[],"changes":[[["point_id"],"{\"kind\":\"text\",\"isOptional\":false,\"names\":[],\"parts\":[],\"rowKey\":null,\"hasPassword\":false}",[0,"","",null,false,[]],[0,"POINT_ID","POINT_ID",null,false,[]]],[["ice"],"{\"kind\":\"parsed\",\"isOptional\":false,\"names\":[],\"parts\":[],\"rowKey\":null,\"hasPassword\":false}",[0,"","",null,false,[]],[0,"moving","moving",null,false,[]]],[["water"],"{\"kind\":\"parsed\",\"isOptional\":false,\"names\":[],\"parts\":[],\"rowKey\":null,\"hasPassword\":false}",[0,"","",null,false,[]],[0,"rising","rising",null,false,[]]],[["earlier"],"{\"kind\":\"record\",\"isOptional\":true,\"names\":[\"day\",\"clock\"],\"parts\":[{\"kind\":\"parsed\",\"isOptional\":false,\"names\":[],\"parts\":[],\"rowKey\":null,\"hasPassword\":false},{\"kind\":\"parsed\",\"isOptional\":false,\"names\":[],\"parts\":[],\"rowKey\":null,\"hasPassword\":false}],\"rowKey\":null,\"hasPassword\":false}",[5,"","",null,false,[[0,"","",null,false,[]],[0,"","",null,false,[]]],[[0,"","",null,false,[]],[0,"","",null,false,[]]]],[1,"","",null,false,[[0,"2027-11-07","2027-11-07",null,false,[]],[0,"01:30:00","01:30:00",null,false,[]]]]],[["note"],"{\"kind\":\"text\",\"isOptional\":false,\"names\":[],\"parts\":[],\"rowKey\":null,\"hasPassword\":false}",[0,"","",null,false,[]],[0,"Over the ramp","Over the ramp",null,false,[]]],[["id"],"{\"kind\":\"text\",\"isOptional\":true,\"names\":[],\"parts\":[],\"rowKey\":null,\"hasPassword\":false}",[5,"","",null,false,[]],[1,"a233444a-ec2d-47bb-9be1-9ebdf81f3d90","a233444a-ec2d-47bb-9be1-9ebdf81f3d90",null,false,[]]],[["filled_in_ms"],"{\"kind\":\"number\",\"isOptional\":true,\"names\":[],\"parts\":[],\"rowKey\":null,\"hasPassword\":false}",[5,"","",null,false,[]],[1,"1825583420367","1825583420367",null,false,[]]]],"fields":{"point_id":[{"label":"Where","text":"Kalskag"}],"ice":[{"label":"The ice is","text":"Moving"}],"water":[{"label":"The water is","text":"Rising"}],"note":[{"label":"Note","text":"Over the ramp"}]},"sent":null,"changedAt":1825583451368}
