{"type":"message","id":"reminder","to":"+12025550141","text":"🦷 See you tomorrow at 9:30 for your check-up with Dr. Okafor. Reply STOP to opt out.","expires":"2100-01-01T00:00:00Z"}
{"type":"message","id":"code","to":"+12025550142","text":"Your delivery code is 4821.","expires":"2100-01-01T00:00:00Z"}
{"type":"message","id":"stale","to":"+12025550142","text":"Your delivery code is 1177.","expires":"2020-01-01T00:00:00Z"}
{"type":"message","id":"survey","to":"+12025550143","text":"How was your visit?","expires":"2100-01-01T00:00:00Z"}
{"type":"reply","from":"+12025550143","text":"STOP"}
