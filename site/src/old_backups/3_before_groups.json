{"checksum":284799925,"record":{"caption":{"title":"Ames v. Bell","docket":"","court":"","judge":"","is_criminal":false},"exhibits":[{"id":1,"mark":{"party":"joint","number":"2"},"title":"“Café” \"note\"","page_count":6,"history":[{"number":2,"at":"2027-01-08T12:00:00.000Z","witness":"Zoë","act":{"admitted":"A custodian"},"pages":{"runs":[{"first":1,"last":2},{"first":4,"last":4}]},"note":"","is_void":true}]},{"id":2,"mark":{"party":"defense","number":"1"},"title":"Letter 1","page_count":6,"history":[]}],"proceedings":[{"number":1,"at":"2027-01-08T12:00:00.000Z","step":{"called":["Zoë","plaintiff"]},"is_void":false}],"corrections":[{"number":3,"at":"2027-01-08T12:00:00.000Z","change":{"voided":2}},{"number":4,"at":"2027-01-08T12:00:00.000Z","change":{"amended":[1,{"mark":{"party":"plaintiff","number":"1"},"title":"Letter 1","page_count":6},{"mark":{"party":"joint","number":"2"},"title":"“Café” \"note\"","page_count":6}]}}],"last_number":4,"last_id":2}}