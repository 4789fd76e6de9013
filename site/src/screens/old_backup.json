{"book":{"charity":"Wren Valley Wildlife Trust","rest_days":14,"people":[{"id":0,"details":{"name":"Margaret Hale","email":"m.hale@example.org","address":"4 Mill Lane, Ashcombe, AS1 2DW","groups":["Members","Donors"]},"statements":[{"on":"2025-05-30","source":"letter","reference":"","words":"Everything by post","wishes":{"granted":[{"topic":"newsletters","channel":"post"},{"topic":"appeals","channel":"post"},{"topic":"events","channel":"post"},{"topic":"volunteering","channel":"post"}],"refused":[]},"is_struck_out":false}]},{"id":1,"details":{"name":"Tom Hale","phone":"07700 900101","address":"4 Mill Lane, Ashcombe, AS1 2DW","groups":["Members"]},"statements":[{"on":"2025-05-30","source":"letter","reference":"","words":"Newsletters and appeals by post","wishes":{"granted":[{"topic":"newsletters","channel":"post"},{"topic":"appeals","channel":"post"}],"refused":[]},"is_struck_out":false},{"on":"2027-01-19","source":"phone_call","reference":"","words":"No newsletters, appeals by post","wishes":{"granted":[{"topic":"appeals","channel":"post"}],"refused":[{"topic":"newsletters","channel":"email"},{"topic":"newsletters","channel":"post"},{"topic":"newsletters","channel":"text"},{"topic":"newsletters","channel":"phone"}]},"is_struck_out":false}]},{"id":2,"details":{"name":"Priya Nair","email":"priya@example.org","phone":"07700 900102","address":"18 Orchard Row, Wrenbury, WR4 7QT","groups":["Members","Volunteers"]},"statements":[{"on":"2025-11-16","source":"web_form","reference":"","words":"Everything by email, volunteering by text","wishes":{"granted":[{"topic":"newsletters","channel":"email"},{"topic":"appeals","channel":"email"},{"topic":"events","channel":"email"},{"topic":"volunteering","channel":"email"},{"topic":"volunteering","channel":"text"}],"refused":[]},"is_struck_out":false}]},{"id":3,"details":{"name":"Arun Nair","email":"arun@example.org","address":"18 Orchard Row, Wrenbury, WR4 7QT","groups":["Donors"]},"statements":[{"on":"2025-11-16","source":"web_form","reference":"","words":"Newsletters and appeals by email or post","wishes":{"granted":[{"topic":"newsletters","channel":"email"},{"topic":"newsletters","channel":"post"},{"topic":"appeals","channel":"email"},{"topic":"appeals","channel":"post"}],"refused":[]},"is_struck_out":false}]},{"id":4,"details":{"name":"Edith Okafor","phone":"01632 960103","address":"The Old Forge, Fenny Cross, FC2 9LB","groups":["Members","Donors"]},"statements":[{"on":"2025-06-29","source":"phone_call","reference":"","words":"Everything by post, call me about events","wishes":{"granted":[{"topic":"newsletters","channel":"post"},{"topic":"appeals","channel":"post"},{"topic":"events","channel":"post"},{"topic":"volunteering","channel":"post"},{"topic":"events","channel":"phone"}],"refused":[]},"is_struck_out":false}]},{"id":5,"details":{"name":"Samuel Okafor","address":"The Old Forge, Fenny Cross, FC2 9LB","groups":["Members","Donors"]},"statements":[{"on":"2025-06-29","source":"phone_call","reference":"","words":"Newsletters and appeals by post","wishes":{"granted":[{"topic":"newsletters","channel":"post"},{"topic":"appeals","channel":"post"}],"refused":[]},"is_struck_out":false}]},{"id":6,"details":{"name":"Grace Okafor","email":"grace@example.org","address":"The Old Forge, Fenny Cross, FC2 9LB","groups":["Members"]},"statements":[{"on":"2026-05-15","source":"web_form","reference":"","words":"Newsletters and events by post, no appeals","wishes":{"granted":[{"topic":"newsletters","channel":"post"},{"topic":"events","channel":"post"}],"refused":[{"topic":"appeals","channel":"email"},{"topic":"appeals","channel":"post"},{"topic":"appeals","channel":"text"},{"topic":"appeals","channel":"phone"}]},"is_struck_out":false}]},{"id":7,"details":{"name":"Owen Pritchard","email":"owen@example.org","phone":"07700 900104","address":"7 Weir Cottages, Ashcombe, AS1 5HN","groups":["Volunteers"]},"statements":[{"on":"2026-04-05","source":"in_person","reference":"","words":"Volunteering and events by text or email","wishes":{"granted":[{"topic":"events","channel":"email"},{"topic":"events","channel":"text"},{"topic":"volunteering","channel":"email"},{"topic":"volunteering","channel":"text"}],"refused":[]},"is_struck_out":false}]},{"id":8,"details":{"name":"Hannah Weiss","address":"7 Weir Cottages, Ashcombe, AS1 5HN","groups":["Members"]},"statements":[{"on":"2026-04-05","source":"letter","reference":"","words":"Newsletters by post, a letter of my own","wishes":{"granted":[{"topic":"newsletters","channel":"post"}],"refused":[],"envelope":"separate"},"is_struck_out":false}]},{"id":9,"details":{"name":"Jamal Carter","phone":"07700 900105","address":"7 Weir Cottages, Ashcombe, AS1 5HN","groups":["Donors"]},"statements":[{"on":"2026-05-05","source":"phone_call","reference":"","words":"Newsletters and appeals by post","wishes":{"granted":[{"topic":"newsletters","channel":"post"},{"topic":"appeals","channel":"post"}],"refused":[]},"is_struck_out":false}]},{"id":10,"details":{"name":"Rosa Marín","email":"rosa@example.org","address":"22 Kiln Street, Wrenbury, WR4 1AE","groups":["Donors"]},"statements":[{"on":"2026-01-15","source":"web_form","reference":"","words":"Everything by email or post","wishes":{"granted":[{"topic":"newsletters","channel":"email"},{"topic":"newsletters","channel":"post"},{"topic":"appeals","channel":"email"},{"topic":"appeals","channel":"post"},{"topic":"events","channel":"email"},{"topic":"events","channel":"post"},{"topic":"volunteering","channel":"email"},{"topic":"volunteering","channel":"post"}],"refused":[]},"is_struck_out":false},{"on":"2027-02-20","source":"letter","reference":"","words":"Nothing for three months","wishes":{"granted":[],"refused":[],"quiet_until":"2027-05-20"},"is_struck_out":false}]},{"id":11,"details":{"name":"Iain MacLeod","phone":"01632 960106","address":"3 Church Walk, Little Hythe, LH6 3RP","groups":["Members","Donors"]},"statements":[{"on":"2025-09-27","source":"in_person","reference":"","words":"Newsletters and appeals by post","wishes":{"granted":[{"topic":"newsletters","channel":"post"},{"topic":"appeals","channel":"post"}],"refused":[]},"is_struck_out":false}]},{"id":12,"details":{"name":"Morag MacLeod","address":"3 Church Walk, Little Hythe, LH6 3RP","groups":["Members"]},"statements":[{"on":"2025-09-27","source":"in_person","reference":"","words":"Newsletters and events by post","wishes":{"granted":[{"topic":"newsletters","channel":"post"},{"topic":"events","channel":"post"}],"refused":[]},"is_struck_out":false}]},{"id":13,"details":{"name":"Chloe Bennett","email":"chloe@example.org","phone":"07700 900107","groups":["Volunteers"]},"statements":[{"on":"2026-10-02","source":"sign_up_list","reference":"","words":"Newsletters and volunteering by email, events by text","wishes":{"granted":[{"topic":"newsletters","channel":"email"},{"topic":"volunteering","channel":"email"},{"topic":"events","channel":"text"}],"refused":[]},"is_struck_out":false}]},{"id":14,"details":{"name":"Dev Kapoor","email":"dev@example.org","groups":["Donors"]},"statements":[{"on":"2026-01-25","source":"sign_up_list","reference":"","words":"Newsletters and appeals by email","wishes":{"granted":[{"topic":"newsletters","channel":"email"},{"topic":"appeals","channel":"email"}],"refused":[]},"is_struck_out":false},{"on":"2027-02-12","source":"email","reference":"","words":"No more appeals please","wishes":{"granted":[],"refused":[{"topic":"appeals","channel":"email"},{"topic":"appeals","channel":"post"},{"topic":"appeals","channel":"text"},{"topic":"appeals","channel":"phone"}]},"is_struck_out":false}]},{"id":15,"details":{"name":"Alice Thornton","email":"alice@example.org","address":"51 Heron Way, Wrenbury, WR4 8JS","groups":["Members"]},"statements":[{"on":"2026-01-25","source":"sign_up_list","reference":"","words":"Everything by email","wishes":{"granted":[{"topic":"newsletters","channel":"email"},{"topic":"appeals","channel":"email"},{"topic":"events","channel":"email"},{"topic":"volunteering","channel":"email"}],"refused":[]},"is_struck_out":false},{"on":"2027-02-26","source":"phone_call","reference":"","words":"Newsletters by email, no appeals, nothing until spring","wishes":{"granted":[{"topic":"newsletters","channel":"email"}],"refused":[{"topic":"appeals","channel":"email"},{"topic":"appeals","channel":"post"},{"topic":"appeals","channel":"text"},{"topic":"appeals","channel":"phone"}],"quiet_until":"2027-03-01"},"is_struck_out":false}]},{"id":16,"details":{"name":"Walter Finch","address":"9 Glebe Close, Fenny Cross, FC2 4TU","groups":["Members","Donors"]},"statements":[{"on":"2025-07-29","source":"letter","reference":"","words":"Newsletters and appeals by post","wishes":{"granted":[{"topic":"newsletters","channel":"post"},{"topic":"appeals","channel":"post"}],"refused":[]},"is_struck_out":false}],"closure":"died"},{"id":17,"details":{"name":"Joan Finch","phone":"01632 960108","address":"9 Glebe Close, Fenny Cross, FC2 4TU","groups":["Members","Donors"]},"statements":[{"on":"2025-07-29","source":"letter","reference":"","words":"Everything by post, no calls","wishes":{"granted":[{"topic":"newsletters","channel":"post"},{"topic":"appeals","channel":"post"},{"topic":"events","channel":"post"},{"topic":"volunteering","channel":"post"}],"refused":[{"topic":"newsletters","channel":"phone"},{"topic":"appeals","channel":"phone"},{"topic":"events","channel":"phone"},{"topic":"volunteering","channel":"phone"}]},"is_struck_out":false}]},{"id":18,"details":{"name":"Mei Lin Chan","email":"meilin@example.org","phone":"07700 900109","groups":["Members","Volunteers"]},"statements":[{"on":"2026-06-14","source":"web_form","reference":"","words":"Everything by email, events by text","wishes":{"granted":[{"topic":"newsletters","channel":"email"},{"topic":"appeals","channel":"email"},{"topic":"events","channel":"email"},{"topic":"volunteering","channel":"email"},{"topic":"events","channel":"text"}],"refused":[]},"is_struck_out":false}]},{"id":19,"details":{"name":"Peter Novak","email":"novak@example.org","address":"30 Station Road, Ashcombe, AS1 9EE","groups":["Donors"]},"statements":[{"on":"2026-01-25","source":"sign_up_list","reference":"","words":"Newsletters and appeals by email","wishes":{"granted":[{"topic":"newsletters","channel":"email"},{"topic":"appeals","channel":"email"}],"refused":[]},"is_struck_out":false},{"on":"2026-11-26","source":"email","reference":"","words":"Please do not contact me","wishes":{"granted":[],"refused":[{"topic":"newsletters","channel":"email"},{"topic":"newsletters","channel":"post"},{"topic":"newsletters","channel":"text"},{"topic":"newsletters","channel":"phone"},{"topic":"appeals","channel":"email"},{"topic":"appeals","channel":"post"},{"topic":"appeals","channel":"text"},{"topic":"appeals","channel":"phone"},{"topic":"events","channel":"email"},{"topic":"events","channel":"post"},{"topic":"events","channel":"text"},{"topic":"events","channel":"phone"},{"topic":"volunteering","channel":"email"},{"topic":"volunteering","channel":"post"},{"topic":"volunteering","channel":"text"},{"topic":"volunteering","channel":"phone"}]},"is_struck_out":false}]},{"id":20,"details":{"name":"Fatima Rahman","email":"fatima@example.org","address":"12 Alder Court, Wrenbury, WR4 2GX","groups":["Members"]},"statements":[{"on":"2026-08-03","source":"email","reference":"","words":"Newsletters and events by email, no post","wishes":{"granted":[{"topic":"newsletters","channel":"email"},{"topic":"events","channel":"email"}],"refused":[{"topic":"newsletters","channel":"post"},{"topic":"appeals","channel":"post"},{"topic":"events","channel":"post"},{"topic":"volunteering","channel":"post"}]},"is_struck_out":false}]},{"id":21,"details":{"name":"George Ellery","phone":"01632 960110","groups":["Members"]},"statements":[{"on":"2026-07-04","source":"in_person","reference":"","words":"Newsletters by post, call me about events","wishes":{"granted":[{"topic":"newsletters","channel":"post"},{"topic":"events","channel":"phone"}],"refused":[]},"is_struck_out":false}]},{"id":22,"details":{"name":"Niamh Doyle","email":"niamh@example.org","phone":"07700 900111","groups":["Volunteers"]},"statements":[{"on":"2026-10-02","source":"sign_up_list","reference":"","words":"Volunteering and events by text","wishes":{"granted":[{"topic":"events","channel":"text"},{"topic":"volunteering","channel":"text"}],"refused":[]},"is_struck_out":false}]},{"id":23,"details":{"name":"Ben Sutherland","email":"ben@example.org","groups":[]},"statements":[{"on":"2027-02-03","source":"web_form","reference":"","words":"Newsletters and events by email","wishes":{"granted":[{"topic":"newsletters","channel":"email"},{"topic":"events","channel":"email"}],"refused":[]},"is_struck_out":false}]},{"id":24,"details":{"name":"Lucy Abara","email":"lucy@example.org","address":"6 Ferry Lane, Little Hythe, LH6 1AW","groups":["Members","Donors"]},"statements":[{"on":"2026-09-02","source":"web_form","reference":"","words":"Everything by email, no more than once a quarter","wishes":{"granted":[{"topic":"newsletters","channel":"email"},{"topic":"appeals","channel":"email"},{"topic":"events","channel":"email"},{"topic":"volunteering","channel":"email"}],"refused":[],"pace":"quarterly"},"is_struck_out":false}]},{"id":25,"details":{"name":"Kofi Mensah","email":"kofi@example.org","phone":"07700 900112","groups":["Donors"]},"statements":[{"on":"2026-11-01","source":"phone_call","reference":"","words":"Newsletters by text, appeals by email","wishes":{"granted":[{"topic":"newsletters","channel":"text"},{"topic":"appeals","channel":"email"}],"refused":[]},"is_struck_out":false}]},{"id":26,"details":{"name":"Jo Kay","address":"1 Elm Street, AB1 2CD","groups":[]},"statements":[{"on":"2026-06-01","source":"sign_up_list","reference":"","words":"","wishes":{"granted":[{"topic":"newsletters","channel":"post"}],"refused":[]},"is_struck_out":false}]},{"id":27,"details":{"name":"Al Kay","address":"1 Elm Street, ab12cd","groups":[]},"statements":[{"on":"2026-06-01","source":"sign_up_list","reference":"","words":"","wishes":{"granted":[{"topic":"newsletters","channel":"post"}],"refused":[]},"is_struck_out":false}]}],"drafts":[{"id":5,"name":"Barn owl appeal","topic":"appeals","channels":["post","email"],"groups":["Members","Donors"],"planned_for":"2027-03-22"},{"id":6,"name":"Dawn chorus walk","topic":"events","channels":["text","email","post"],"groups":[],"planned_for":"2027-04-10"}],"sent":[{"campaign":{"id":1,"name":"Save the water meadows","topic":"appeals","channels":["post","email"],"groups":[],"planned_for":"2026-10-22"},"on":"2026-10-22","entries":[{"person":0,"name":"Margaret Hale","outcome":{"included":{"channel":"post","to":"4 Mill Lane, Ashcombe, AS1 2DW","basis":{"on":"2025-05-30","source":"letter"},"envelope":"shared"}}},{"person":1,"name":"Tom Hale","outcome":{"included":{"channel":"post","to":"4 Mill Lane, Ashcombe, AS1 2DW","basis":{"on":"2025-05-30","source":"letter"},"envelope":"shared"}}},{"person":2,"name":"Priya Nair","outcome":{"included":{"channel":"email","to":"priya@example.org","basis":{"on":"2025-11-16","source":"web_form"},"envelope":"shared"}}},{"person":3,"name":"Arun Nair","outcome":{"included":{"channel":"post","to":"18 Orchard Row, Wrenbury, WR4 7QT","basis":{"on":"2025-11-16","source":"web_form"},"envelope":"shared"}}},{"person":4,"name":"Edith Okafor","outcome":{"included":{"channel":"post","to":"The Old Forge, Fenny Cross, FC2 9LB","basis":{"on":"2025-06-29","source":"phone_call"},"envelope":"shared"}}},{"person":5,"name":"Samuel Okafor","outcome":{"included":{"channel":"post","to":"The Old Forge, Fenny Cross, FC2 9LB","basis":{"on":"2025-06-29","source":"phone_call"},"envelope":"shared"}}},{"person":6,"name":"Grace Okafor","outcome":{"excluded":{"refused":{"on":"2026-05-15","source":"web_form"}}}},{"person":7,"name":"Owen Pritchard","outcome":{"excluded":"never_agreed"}},{"person":8,"name":"Hannah Weiss","outcome":{"excluded":"never_agreed"}},{"person":9,"name":"Jamal Carter","outcome":{"included":{"channel":"post","to":"7 Weir Cottages, Ashcombe, AS1 5HN","basis":{"on":"2026-05-05","source":"phone_call"},"envelope":"shared"}}},{"person":10,"name":"Rosa Marín","outcome":{"included":{"channel":"post","to":"22 Kiln Street, Wrenbury, WR4 1AE","basis":{"on":"2026-01-15","source":"web_form"},"envelope":"shared"}}},{"person":11,"name":"Iain MacLeod","outcome":{"included":{"channel":"post","to":"3 Church Walk, Little Hythe, LH6 3RP","basis":{"on":"2025-09-27","source":"in_person"},"envelope":"shared"}}},{"person":12,"name":"Morag MacLeod","outcome":{"excluded":"never_agreed"}},{"person":13,"name":"Chloe Bennett","outcome":{"excluded":"never_agreed"}},{"person":14,"name":"Dev Kapoor","outcome":{"included":{"channel":"email","to":"dev@example.org","basis":{"on":"2026-01-25","source":"sign_up_list"},"envelope":"shared"}}},{"person":15,"name":"Alice Thornton","outcome":{"included":{"channel":"email","to":"alice@example.org","basis":{"on":"2026-01-25","source":"sign_up_list"},"envelope":"shared"}}},{"person":16,"name":"Walter Finch","outcome":{"included":{"channel":"post","to":"9 Glebe Close, Fenny Cross, FC2 4TU","basis":{"on":"2025-07-29","source":"letter"},"envelope":"shared"}}},{"person":17,"name":"Joan Finch","outcome":{"included":{"channel":"post","to":"9 Glebe Close, Fenny Cross, FC2 4TU","basis":{"on":"2025-07-29","source":"letter"},"envelope":"shared"}}},{"person":18,"name":"Mei Lin Chan","outcome":{"included":{"channel":"email","to":"meilin@example.org","basis":{"on":"2026-06-14","source":"web_form"},"envelope":"shared"}}},{"person":19,"name":"Peter Novak","outcome":{"included":{"channel":"email","to":"novak@example.org","basis":{"on":"2026-01-25","source":"sign_up_list"},"envelope":"shared"}}},{"person":20,"name":"Fatima Rahman","outcome":{"excluded":{"refused":{"on":"2026-08-03","source":"email"}}}},{"person":21,"name":"George Ellery","outcome":{"excluded":"never_agreed"}},{"person":22,"name":"Niamh Doyle","outcome":{"excluded":"never_agreed"}},{"person":23,"name":"Ben Sutherland","outcome":{"excluded":"never_agreed"}},{"person":24,"name":"Lucy Abara","outcome":{"included":{"channel":"email","to":"lucy@example.org","basis":{"on":"2026-09-02","source":"web_form"},"envelope":"shared"}}},{"person":25,"name":"Kofi Mensah","outcome":{"excluded":"never_agreed"}}]},{"campaign":{"id":2,"name":"The Wren, issue 41","topic":"newsletters","channels":["email","post"],"groups":[],"planned_for":"2026-12-29"},"on":"2026-12-29","entries":[{"person":0,"name":"Margaret Hale","outcome":{"included":{"channel":"post","to":"4 Mill Lane, Ashcombe, AS1 2DW","basis":{"on":"2025-05-30","source":"letter"},"envelope":"shared"}}},{"person":1,"name":"Tom Hale","outcome":{"included":{"channel":"post","to":"4 Mill Lane, Ashcombe, AS1 2DW","basis":{"on":"2025-05-30","source":"letter"},"envelope":"shared"}}},{"person":2,"name":"Priya Nair","outcome":{"included":{"channel":"email","to":"priya@example.org","basis":{"on":"2025-11-16","source":"web_form"},"envelope":"shared"}}},{"person":3,"name":"Arun Nair","outcome":{"included":{"channel":"email","to":"arun@example.org","basis":{"on":"2025-11-16","source":"web_form"},"envelope":"shared"}}},{"person":4,"name":"Edith Okafor","outcome":{"included":{"channel":"post","to":"The Old Forge, Fenny Cross, FC2 9LB","basis":{"on":"2025-06-29","source":"phone_call"},"envelope":"shared"}}},{"person":5,"name":"Samuel Okafor","outcome":{"included":{"channel":"post","to":"The Old Forge, Fenny Cross, FC2 9LB","basis":{"on":"2025-06-29","source":"phone_call"},"envelope":"shared"}}},{"person":6,"name":"Grace Okafor","outcome":{"included":{"channel":"post","to":"The Old Forge, Fenny Cross, FC2 9LB","basis":{"on":"2026-05-15","source":"web_form"},"envelope":"shared"}}},{"person":7,"name":"Owen Pritchard","outcome":{"excluded":"never_agreed"}},{"person":8,"name":"Hannah Weiss","outcome":{"included":{"channel":"post","to":"7 Weir Cottages, Ashcombe, AS1 5HN","basis":{"on":"2026-04-05","source":"letter"},"envelope":"separate"}}},{"person":9,"name":"Jamal Carter","outcome":{"included":{"channel":"post","to":"7 Weir Cottages, Ashcombe, AS1 5HN","basis":{"on":"2026-05-05","source":"phone_call"},"envelope":"shared"}}},{"person":10,"name":"Rosa Marín","outcome":{"included":{"channel":"email","to":"rosa@example.org","basis":{"on":"2026-01-15","source":"web_form"},"envelope":"shared"}}},{"person":11,"name":"Iain MacLeod","outcome":{"included":{"channel":"post","to":"3 Church Walk, Little Hythe, LH6 3RP","basis":{"on":"2025-09-27","source":"in_person"},"envelope":"shared"}}},{"person":12,"name":"Morag MacLeod","outcome":{"included":{"channel":"post","to":"3 Church Walk, Little Hythe, LH6 3RP","basis":{"on":"2025-09-27","source":"in_person"},"envelope":"shared"}}},{"person":13,"name":"Chloe Bennett","outcome":{"included":{"channel":"email","to":"chloe@example.org","basis":{"on":"2026-10-02","source":"sign_up_list"},"envelope":"shared"}}},{"person":14,"name":"Dev Kapoor","outcome":{"included":{"channel":"email","to":"dev@example.org","basis":{"on":"2026-01-25","source":"sign_up_list"},"envelope":"shared"}}},{"person":15,"name":"Alice Thornton","outcome":{"included":{"channel":"email","to":"alice@example.org","basis":{"on":"2026-01-25","source":"sign_up_list"},"envelope":"shared"}}},{"person":16,"name":"Walter Finch","outcome":{"excluded":{"closed":"died"}}},{"person":17,"name":"Joan Finch","outcome":{"included":{"channel":"post","to":"9 Glebe Close, Fenny Cross, FC2 4TU","basis":{"on":"2025-07-29","source":"letter"},"envelope":"shared"}}},{"person":18,"name":"Mei Lin Chan","outcome":{"included":{"channel":"email","to":"meilin@example.org","basis":{"on":"2026-06-14","source":"web_form"},"envelope":"shared"}}},{"person":19,"name":"Peter Novak","outcome":{"excluded":{"refused":{"on":"2026-11-26","source":"email"}}}},{"person":20,"name":"Fatima Rahman","outcome":{"included":{"channel":"email","to":"fatima@example.org","basis":{"on":"2026-08-03","source":"email"},"envelope":"shared"}}},{"person":21,"name":"George Ellery","outcome":{"excluded":{"no_details":"post"}}},{"person":22,"name":"Niamh Doyle","outcome":{"excluded":"never_agreed"}},{"person":23,"name":"Ben Sutherland","outcome":{"excluded":"never_agreed"}},{"person":24,"name":"Lucy Abara","outcome":{"excluded":{"too_soon":["2026-10-22",91]}}},{"person":25,"name":"Kofi Mensah","outcome":{"excluded":{"other_channel":"text"}}}]},{"campaign":{"id":3,"name":"Hedge-laying day","topic":"volunteering","channels":["text","email"],"groups":["Volunteers"],"planned_for":"2027-02-23"},"on":"2027-02-23","entries":[{"person":2,"name":"Priya Nair","outcome":{"included":{"channel":"text","to":"07700 900102","basis":{"on":"2025-11-16","source":"web_form"},"envelope":"shared"}}},{"person":7,"name":"Owen Pritchard","outcome":{"included":{"channel":"text","to":"07700 900104","basis":{"on":"2026-04-05","source":"in_person"},"envelope":"shared"}}},{"person":13,"name":"Chloe Bennett","outcome":{"included":{"channel":"email","to":"chloe@example.org","basis":{"on":"2026-10-02","source":"sign_up_list"},"envelope":"shared"}}},{"person":18,"name":"Mei Lin Chan","outcome":{"included":{"channel":"email","to":"meilin@example.org","basis":{"on":"2026-06-14","source":"web_form"},"envelope":"shared"}}},{"person":22,"name":"Niamh Doyle","outcome":{"included":{"channel":"text","to":"07700 900111","basis":{"on":"2026-10-02","source":"sign_up_list"},"envelope":"shared"}}}]},{"campaign":{"id":4,"name":"The Wren, issue 42","topic":"newsletters","channels":["email","post"],"groups":[],"planned_for":"2027-03-01"},"on":"2027-03-01","entries":[{"person":0,"name":"Margaret Hale","outcome":{"included":{"channel":"post","to":"4 Mill Lane, Ashcombe, AS1 2DW","basis":{"on":"2025-05-30","source":"letter"},"envelope":"shared"}}},{"person":1,"name":"Tom Hale","outcome":{"excluded":{"refused":{"on":"2027-01-19","source":"phone_call"}}}},{"person":2,"name":"Priya Nair","outcome":{"excluded":{"too_soon":["2027-02-23",14]}}},{"person":3,"name":"Arun Nair","outcome":{"included":{"channel":"email","to":"arun@example.org","basis":{"on":"2025-11-16","source":"web_form"},"envelope":"shared"}}},{"person":4,"name":"Edith Okafor","outcome":{"included":{"channel":"post","to":"The Old Forge, Fenny Cross, FC2 9LB","basis":{"on":"2025-06-29","source":"phone_call"},"envelope":"shared"}}},{"person":5,"name":"Samuel Okafor","outcome":{"included":{"channel":"post","to":"The Old Forge, Fenny Cross, FC2 9LB","basis":{"on":"2025-06-29","source":"phone_call"},"envelope":"shared"}}},{"person":6,"name":"Grace Okafor","outcome":{"included":{"channel":"post","to":"The Old Forge, Fenny Cross, FC2 9LB","basis":{"on":"2026-05-15","source":"web_form"},"envelope":"shared"}}},{"person":7,"name":"Owen Pritchard","outcome":{"excluded":"never_agreed"}},{"person":8,"name":"Hannah Weiss","outcome":{"included":{"channel":"post","to":"7 Weir Cottages, Ashcombe, AS1 5HN","basis":{"on":"2026-04-05","source":"letter"},"envelope":"separate"}}},{"person":9,"name":"Jamal Carter","outcome":{"included":{"channel":"post","to":"7 Weir Cottages, Ashcombe, AS1 5HN","basis":{"on":"2026-05-05","source":"phone_call"},"envelope":"shared"}}},{"person":10,"name":"Rosa Marín","outcome":{"excluded":{"paused":"2027-05-20"}}},{"person":11,"name":"Iain MacLeod","outcome":{"included":{"channel":"post","to":"3 Church Walk, Little Hythe, LH6 3RP","basis":{"on":"2025-09-27","source":"in_person"},"envelope":"shared"}}},{"person":12,"name":"Morag MacLeod","outcome":{"included":{"channel":"post","to":"3 Church Walk, Little Hythe, LH6 3RP","basis":{"on":"2025-09-27","source":"in_person"},"envelope":"shared"}}},{"person":13,"name":"Chloe Bennett","outcome":{"excluded":{"too_soon":["2027-02-23",14]}}},{"person":14,"name":"Dev Kapoor","outcome":{"included":{"channel":"email","to":"dev@example.org","basis":{"on":"2026-01-25","source":"sign_up_list"},"envelope":"shared"}}},{"person":15,"name":"Alice Thornton","outcome":{"included":{"channel":"email","to":"alice@example.org","basis":{"on":"2027-02-26","source":"phone_call"},"envelope":"shared"}}},{"person":16,"name":"Walter Finch","outcome":{"excluded":{"closed":"died"}}},{"person":17,"name":"Joan Finch","outcome":{"included":{"channel":"post","to":"9 Glebe Close, Fenny Cross, FC2 4TU","basis":{"on":"2025-07-29","source":"letter"},"envelope":"shared"}}},{"person":18,"name":"Mei Lin Chan","outcome":{"excluded":{"too_soon":["2027-02-23",14]}}},{"person":19,"name":"Peter Novak","outcome":{"excluded":{"refused":{"on":"2026-11-26","source":"email"}}}},{"person":20,"name":"Fatima Rahman","outcome":{"included":{"channel":"email","to":"fatima@example.org","basis":{"on":"2026-08-03","source":"email"},"envelope":"shared"}}},{"person":21,"name":"George Ellery","outcome":{"excluded":{"no_details":"post"}}},{"person":22,"name":"Niamh Doyle","outcome":{"excluded":"never_agreed"}},{"person":23,"name":"Ben Sutherland","outcome":{"included":{"channel":"email","to":"ben@example.org","basis":{"on":"2027-02-03","source":"web_form"},"envelope":"shared"}}},{"person":24,"name":"Lucy Abara","outcome":{"included":{"channel":"email","to":"lucy@example.org","basis":{"on":"2026-09-02","source":"web_form"},"envelope":"shared"}}},{"person":25,"name":"Kofi Mensah","outcome":{"excluded":{"other_channel":"text"}}},{"person":26,"name":"Jo Kay","outcome":{"included":{"channel":"post","to":"1 Elm Street, AB1 2CD","basis":{"on":"2026-06-01","source":"sign_up_list"},"envelope":"shared"}}},{"person":27,"name":"Al Kay","outcome":{"included":{"channel":"post","to":"1 Elm Street, ab12cd","basis":{"on":"2026-06-01","source":"sign_up_list"},"envelope":"shared"}}}]}],"next_campaign":7},"is_sample":true}
