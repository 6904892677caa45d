{"type":"view","time":"2027-01-04T09:00:00Z","cookie":"laptop","page":"/"}
{"type":"view","time":"2027-01-04T09:00:00Z","cookie":"monitor","page":"/health"}
{"type":"view","time":"2027-01-04T09:02:10Z","cookie":"laptop","page":"/boots"}
{"type":"sign_in","time":"2027-01-04T09:03:00Z","cookie":"laptop","account":"ann"}
{"type":"view","time":"2027-01-04T09:03:00Z","cookie":"laptop","page":"/cart"}
{"type":"sign_out","time":"2027-01-04T09:05:00Z","cookie":"laptop","account":"ann"}
{"type":"view","time":"2027-01-04T09:05:00Z","cookie":"monitor","page":"/health"}
{"type":"view","time":"2027-01-04T09:06:00Z","cookie":"laptop","page":"/login"}
{"type":"sign_in","time":"2027-01-04T09:06:30Z","cookie":"laptop","account":"bob"}
{"type":"view","time":"2027-01-04T09:07:00Z","cookie":"laptop","page":"/orders"}
{"type":"view","time":"2027-01-04T09:10:00Z","cookie":"monitor","page":"/health"}
{"type":"view","time":"2027-01-04T09:15:00Z","cookie":"phone","page":"/cart"}
{"type":"view","time":"2027-01-04T09:15:00Z","cookie":"monitor","page":"/health"}
{"type":"sign_in","time":"2027-01-04T09:15:20Z","cookie":"phone","account":"ann"}
{"type":"view","time":"2027-01-04T09:18:30Z","cookie":"phone","page":"/paid"}
{"type":"view","time":"2027-01-04T09:20:00Z","cookie":"monitor","page":"/health"}
{"type":"view","time":"2027-01-04T09:25:00Z","cookie":"monitor","page":"/health"}
{"type":"view","time":"2027-01-04T09:30:00Z","cookie":"monitor","page":"/health"}
{"type":"view","time":"2027-01-04T09:35:00Z","cookie":"monitor","page":"/health"}
{"type":"view","time":"2027-01-04T09:40:00Z","cookie":"monitor","page":"/health"}
{"type":"view","time":"2027-01-04T09:45:00Z","cookie":"monitor","page":"/health"}
