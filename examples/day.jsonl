{"at":"2027-01-08T05:00:00+01:00","type":"locker_added","locker":"WAW01","position":{"lat":52.23,"lon":21.01},"doors":[{"door":1,"size":"small","height":"low"},{"door":2,"size":"medium","height":"high"}]}
{"at":"2027-01-08T05:00:00+01:00","type":"locker_added","locker":"WAW02","position":{"lat":52.233,"lon":21.012},"doors":[{"door":1,"size":"large","height":"low"},{"door":2,"size":"small","height":"high"}]}
{"at":"2027-01-08T06:00:00+01:00","type":"parcel_arrived","parcel":"P1","locker":"WAW01","size":"small"}
{"at":"2027-01-08T06:01:00+01:00","type":"parcel_arrived","parcel":"P2","locker":"WAW01","size":"small","low_door":true}
{"at":"2027-01-08T06:02:00+01:00","type":"parcel_arrived","parcel":"P3","locker":"WAW01","size":"medium"}
{"at":"2027-01-08T06:03:00+01:00","type":"parcel_arrived","parcel":"P4","locker":"WAW01","size":"small"}
{"at":"2027-01-08T06:20:00+01:00","type":"answered","parcel":"P3","offered":"WAW02","accepts":true}
{"at":"2027-01-08T08:00:00+01:00","type":"van_departing","van":"V1","liters":8000,"stops":[{"locker":"WAW01","minutes":30},{"locker":"WAW02","minutes":45}]}
{"at":"2027-01-08T08:10:00+01:00","type":"answered","parcel":"P4","offered":"WAW02","accepts":false}
{"at":"2027-01-08T08:30:00+01:00","type":"van_arrived","van":"V1","locker":"WAW01"}
{"at":"2027-01-08T08:31:00+01:00","type":"deposited","parcel":"P1"}
{"at":"2027-01-08T08:32:00+01:00","type":"deposited","parcel":"P2"}
{"at":"2027-01-08T08:45:00+01:00","type":"van_arrived","van":"V1","locker":"WAW02"}
{"at":"2027-01-08T08:46:00+01:00","type":"deposited","parcel":"P3"}
{"at":"2027-01-08T10:00:00+01:00","type":"van_returned","van":"V1"}
{"at":"2027-01-08T17:00:00+01:00","type":"picked_up","parcel":"P2"}
{"at":"2027-01-08T18:00:00+01:00","type":"door_broken","locker":"WAW02","door":1}
{"at":"2027-01-10T09:00:00+01:00","type":"report_asked","locker":"WAW01"}
