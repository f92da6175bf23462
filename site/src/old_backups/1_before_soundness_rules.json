{"caption":{"title":"Ames v. Bell","docket":"","court":"","judge":"","is_criminal":false},"exhibits":[{"id":1,"mark":{"party":"plaintiff","number":"1"},"title":"Letter 1","page_count":6,"history":[
{"number":2,"at":"2027-01-08T12:00:00.000Z","witness":"Ada","act":{"offered":"plaintiff"},"pages":{"runs":[{"first":1,"last":6}]},"note":"","is_void":false},
{"number":3,"at":"2027-01-08T12:00:00.000Z","witness":"Ada","act":{"objected":["defense","Hearsay"]},"pages":{"runs":[{"first":2,"last":2},{"first":4,"last":5}]},"note":"","is_void":false},
{"number":4,"at":"2027-01-08T12:00:00.000Z","witness":"Ada","act":{"answered":[1,"sustained_in_part"]},"pages":{"runs":[{"first":2,"last":2},{"first":4,"last":5}]},"note":"","is_void":false},
{"number":5,"at":"2027-01-08T12:00:00.000Z","witness":"Ada","act":{"admitted":"A custodian"},"pages":{"runs":[{"first":1,"last":4}]},"note":"","is_void":false},
{"number":6,"at":"2027-01-08T12:00:00.000Z","witness":"Ada","act":{"found":[3,"lifted"]},"pages":{"runs":[{"first":1,"last":4}]},"note":"","is_void":false},
{"number":7,"at":"2027-01-08T12:00:00.000Z","witness":"Ada","act":"struck","pages":{"runs":[{"first":2,"last":3}]},"note":"","is_void":true},
{"number":8,"at":"2027-01-08T12:00:00.000Z","witness":"Ada","act":"excluded","pages":{"runs":[{"first":3,"last":3}]},"note":"","is_void":false},
{"number":9,"at":"2027-01-08T12:00:00.000Z","witness":"Ada","act":{"tendered":1},"pages":{"runs":[{"first":1,"last":1}]},"note":"","is_void":true},
{"number":10,"at":"2027-01-08T12:00:00.000Z","witness":"Ada","act":{"tendered":2},"pages":{"runs":[{"first":1,"last":2}]},"note":"","is_void":false},
{"number":11,"at":"2027-01-08T12:00:00.000Z","witness":"Ada","act":{"substituted":2},"pages":{"runs":[{"first":1,"last":6}]},"note":"","is_void":false}]}],"proceedings":[
{"number":1,"at":"2027-01-08T12:00:00.000Z","step":{"called":["Ada","plaintiff"]},"is_void":false}],"last_number":11,"last_id":2}
