{"checksum":545575418,"record":{"caption":{"title":"Marlowe v. Voss","docket":"26-CV-0412","court":"Superior Court, Alder County","judge":"Hon. Beatriz Lindqvist","is_criminal":false},"exhibits":[{"id":1,"mark":{"party":"plaintiff","number":"1"},"title":"Will of Edith Marlowe, 2019","page_count":6,"history":[{"number":3,"at":"2027-03-01T07:33:00.000252Z","witness":"Ruth Marlowe","act":"identified","pages":{"runs":[{"first":1,"last":6}]},"note":"","is_void":false},{"number":4,"at":"2027-03-01T07:36:00.000252Z","witness":"Ruth Marlowe","act":{"offered":"plaintiff"},"pages":{"runs":[{"first":1,"last":6}]},"note":"","is_void":false},{"number":5,"at":"2027-03-01T07:39:00.000252Z","witness":"Ruth Marlowe","act":{"admitted":null},"pages":{"runs":[{"first":1,"last":6}]},"note":"","is_void":false}]},{"id":2,"mark":{"party":"plaintiff","number":"2"},"title":"Disputed codicil, March 2025","page_count":2,"history":[{"number":19,"at":"2027-03-01T08:21:00.000252Z","witness":"Dr. Imani Okafor","act":"identified","pages":{"runs":[{"first":1,"last":2}]},"note":"","is_void":false},{"number":20,"at":"2027-03-01T08:24:00.000252Z","witness":"Dr. Imani Okafor","act":{"offered":"plaintiff"},"pages":{"runs":[{"first":1,"last":2}]},"note":"","is_void":false},{"number":21,"at":"2027-03-01T08:27:00.000252Z","witness":"Dr. Imani Okafor","act":{"admitted":null},"pages":{"runs":[{"first":1,"last":2}]},"note":"For notice only","is_void":false}]},{"id":3,"mark":{"party":"plaintiff","number":"3"},"title":"Letters from Edith to her sister Ruth","page_count":9,"history":[{"number":6,"at":"2027-03-01T07:42:00.000252Z","witness":"Ruth Marlowe","act":"identified","pages":{"runs":[{"first":1,"last":9}]},"note":"","is_void":false},{"number":7,"at":"2027-03-01T07:45:00.000252Z","witness":"Ruth Marlowe","act":{"offered":"plaintiff"},"pages":{"runs":[{"first":1,"last":9}]},"note":"","is_void":false},{"number":8,"at":"2027-03-01T07:48:00.000252Z","witness":"Ruth Marlowe","act":{"admitted":null},"pages":{"runs":[{"first":1,"last":9}]},"note":"","is_void":false},{"number":9,"at":"2027-03-01T07:51:00.000252Z","witness":"Ruth Marlowe","act":{"tendered":1},"pages":{"runs":[{"first":4,"last":4},{"first":7,"last":7}]},"note":"","is_void":false},{"number":10,"at":"2027-03-01T07:54:00.000252Z","witness":"Ruth Marlowe","act":{"substituted":1},"pages":{"runs":[{"first":1,"last":9}]},"note":"","is_void":false},{"number":22,"at":"2027-03-01T08:30:00.000252Z","witness":"Dr. Imani Okafor","act":"identified","pages":{"runs":[{"first":2,"last":5},{"first":9,"last":9}]},"note":"","is_void":false},{"number":23,"at":"2027-03-01T08:33:00.000252Z","witness":"Dr. Imani Okafor","act":"struck","pages":{"runs":[{"first":9,"last":9}]},"note":"","is_void":false}]},{"id":4,"mark":{"party":"plaintiff","number":"4"},"title":"Text messages, Edith and Julian Voss","page_count":12,"history":[{"number":25,"at":"2027-03-01T08:39:00.000252Z","witness":"Dr. Imani Okafor","act":"identified","pages":{"runs":[{"first":1,"last":12}]},"note":"","is_void":false},{"number":26,"at":"2027-03-01T08:42:00.000252Z","witness":"Dr. Imani Okafor","act":{"tendered":1},"pages":{"runs":[{"first":2,"last":2},{"first":5,"last":5}]},"note":"","is_void":false},{"number":27,"at":"2027-03-01T08:45:00.000252Z","witness":"Dr. Imani Okafor","act":{"substituted":1},"pages":{"runs":[{"first":1,"last":12}]},"note":"","is_void":false},{"number":28,"at":"2027-03-01T08:48:00.000252Z","witness":"Dr. Imani Okafor","act":{"offered":"plaintiff"},"pages":{"runs":[{"first":1,"last":12}]},"note":"","is_void":false},{"number":29,"at":"2027-03-01T08:51:00.000252Z","witness":"Dr. Imani Okafor","act":{"admitted":null},"pages":{"runs":[{"first":1,"last":6}]},"note":"","is_void":false},{"number":30,"at":"2027-03-01T08:54:00.000252Z","witness":"Dr. Imani Okafor","act":"excluded","pages":{"runs":[{"first":7,"last":8}]},"note":"","is_void":false},{"number":31,"at":"2027-03-01T08:57:00.000252Z","witness":"Dr. Imani Okafor","act":{"objected":["defense","Hearsay"]},"pages":{"runs":[{"first":9,"last":12}]},"note":"","is_void":false}]},{"id":5,"mark":{"party":"plaintiff","number":"5"},"title":"Care home visitors' book","page_count":4,"history":[{"number":11,"at":"2027-03-01T07:57:00.000252Z","witness":"Ruth Marlowe","act":"identified","pages":{"runs":[{"first":1,"last":4}]},"note":"","is_void":false},{"number":12,"at":"2027-03-01T08:00:00.000252Z","witness":"Ruth Marlowe","act":{"offered":"plaintiff"},"pages":{"runs":[{"first":1,"last":4}]},"note":"","is_void":false},{"number":13,"at":"2027-03-01T08:03:00.000252Z","witness":"Ruth Marlowe","act":{"admitted":"The home's manager must authenticate it"},"pages":{"runs":[{"first":1,"last":4}]},"note":"","is_void":false}]},{"id":6,"mark":{"party":"plaintiff","number":"6"},"title":"Unsigned letter to the bank","page_count":1,"history":[{"number":24,"at":"2027-03-01T08:36:00.000252Z","witness":"Dr. Imani Okafor","act":"identified","pages":{"runs":[{"first":1,"last":1}]},"note":"","is_void":false}]},{"id":7,"mark":{"party":"plaintiff","number":"7"},"title":"Emails from Voss to his accountant","page_count":8,"history":[]},{"id":8,"mark":{"party":"plaintiff","number":"8"},"title":"Voicemail transcript, February 9","page_count":3,"history":[]},{"id":9,"mark":{"party":"plaintiff","number":"9"},"title":"Chart of spelling habits","page_count":2,"history":[]},{"id":10,"mark":{"party":"plaintiff","number":"10"},"title":"Family group chat","page_count":14,"history":[]},{"id":11,"mark":{"party":"plaintiff","number":"11"},"title":"Birthday cards, 2015 to 2024","page_count":10,"history":[]},{"id":12,"mark":{"party":"defense","number":"1"},"title":"Letter from Edith to her doctor","page_count":2,"history":[{"number":14,"at":"2027-03-01T08:06:00.000252Z","witness":"Ruth Marlowe","act":"identified","pages":{"runs":[{"first":1,"last":2}]},"note":"","is_void":false},{"number":15,"at":"2027-03-01T08:09:00.000252Z","witness":"Ruth Marlowe","act":{"offered":"defense"},"pages":{"runs":[{"first":1,"last":2}]},"note":"","is_void":false},{"number":16,"at":"2027-03-01T08:12:00.000252Z","witness":"Ruth Marlowe","act":{"admitted":null},"pages":{"runs":[{"first":1,"last":2}]},"note":"","is_void":false}]},{"id":13,"mark":{"party":"defense","number":"2"},"title":"Edith's diary, spring 2025","page_count":7,"history":[]},{"id":14,"mark":{"party":"defense","number":"3"},"title":"Dr. Okafor's first draft report","page_count":11,"history":[]},{"id":15,"mark":{"party":"joint","number":"1"},"title":"Agreed timeline","page_count":3,"history":[{"number":1,"at":"2027-03-01T07:27:00.000252Z","act":{"admitted":null},"pages":{"runs":[{"first":1,"last":3}]},"note":"","is_void":false}]}],"proceedings":[{"number":2,"at":"2027-03-01T07:30:00.000252Z","step":{"called":["Ruth Marlowe","plaintiff"]},"is_void":false},{"number":17,"at":"2027-03-01T08:15:00.000252Z","step":{"stepped_down":"Ruth Marlowe"},"is_void":false},{"number":18,"at":"2027-03-01T08:18:00.000252Z","step":{"called":["Dr. Imani Okafor","plaintiff"]},"is_void":false}],"corrections":[],"last_number":31,"last_id":15}}