// The files of archives that earlier versions wrote.

// Three nights of one page, from when a mark in the footer could open more boilerplate.
pub const with_hidden_edit: List<(Text, Text)> = [
  (
    "kept/catalog.json",
    `{"sha256":"9905629bdf116586af12db48c530f25347e52da87955d991e3399230cf4c1bea","record":{"rules":{"boilerplate":[{"from":"<footer>","to":"</footer>","files":"*"},{"from":"Saved on ","to":"</p>","files":"*"}],"failed_pages":[],"not_pages":[],"complete":[],"incomplete":[]},"snapshots":[{"day":18687,"marker":"absent","page_count":1,"failed_page_count":0},{"day":18688,"marker":"absent","page_count":1,"failed_page_count":0},{"day":18689,"marker":"absent","page_count":1,"failed_page_count":0}],"editions":[{"key":"e2f46a0ce0d2eb3ad11f0cf8092abc725f1cd317ed17acc46bebe81ceb471fa4","folder":"editions/000001-r.html","file_name":"page.html","slots":[{"start":8,"end":39}],"title":""},{"key":"7b23d3d03c46d1c258b17ca38ccf90e9c7eedfc93a19c64d731ba14e6f1280ed","folder":"editions/000002-r.html","file_name":"page.html","slots":[{"start":8,"end":13}],"title":""}],"addresses":{"r.html":{"runs":[{"edition":1,"first":18687,"last":18688},{"edition":2,"first":18689,"last":18689}]}},"other_files":[]}}`,
  ),
  (
    "kept/days/2021-03-01.json",
    `{"sha256":"1d7db5a4a182da353ca4d5725bc47fb89cfbefa4362888bd45cc4d4340ef655d","record":{"day":18687,"entries":[{"path":"r.html","content":{"file":{"sha256":"a9c687e82beac170efbdc7bf5344da4eb6b12da0aba5f277ace480e957c5ab45","modified":"1799357846967159480","source":{"edition":[1,[0]]}}}}],"boilerplate":["U2F2ZWQgb24gMSBNYXk8L2Zvb3Rlcj48cD5QYXkgNQ=="]}}`,
  ),
  (
    "kept/days/2021-03-02.json",
    `{"sha256":"4faf10fbf6f2dcbf4b91c50a65d1c7666c64bfa69ac0c6f787336ac84f4f50ec","record":{"day":18688,"entries":[{"path":"r.html","content":{"file":{"sha256":"f48382929b838744b55feb8aa191b0ae56c23936b6af2ea8d2742334d5b2e789","modified":"1799357846971159480","source":{"edition":[1,[0]]}}}}],"boilerplate":["U2F2ZWQgb24gMiBNYXk8L2Zvb3Rlcj48cD5QYXkgOQ=="]}}`,
  ),
  (
    "kept/days/2021-03-03.json",
    `{"sha256":"fd638352c8880de02437d7c198bda0b9646b8136abd29c1a6337bbb2ec5cd66c","record":{"day":18689,"entries":[{"path":"r.html","content":{"file":{"sha256":"5c477952d17494267ee2be71ef87f3bad81e76ccb46b0033f2ce1027b6c6003d","modified":"1799357846975159480","source":{"edition":[2,[0]]}}}}],"boilerplate":["MyBNYXk="]}}`,
  ),
  ("kept/editions/000001-r.html/dates.txt", "r.html, seen 2021-03-01 to 2021-03-02\n"),
  ("kept/editions/000001-r.html/page.html", "<footer>Saved on 1 May</footer><p>Pay 5</p>"),
  ("kept/editions/000002-r.html/dates.txt", "r.html, seen 2021-03-03\n"),
  ("kept/editions/000002-r.html/page.html", "<footer>3 May</footer><p>Pay 9</p>"),
]

// One night with the page b, and a link to it named a, from before links were followed.
pub const with_unread_link: List<(Text, Text)> = [
  (
    "kept/catalog.json",
    `{"sha256":"bafbb461324c0e505597fe0488d20163b0da5b1fa7f57fd52c70bacbae4eef92","record":{"rules":{"boilerplate":[],"failed_pages":[],"not_pages":[],"complete":[],"incomplete":[]},"snapshots":[{"day":18687,"marker":"absent","page_count":1,"failed_page_count":0}],"editions":[{"key":"7e4301656d88ce767e8506ad82a864654d4effac8550693a3289cfb3765bdfd7","folder":"editions/000001-b","file_name":"page","slots":[],"title":""}],"addresses":{"b":{"runs":[{"edition":1,"first":18687,"last":18687}]}},"other_files":[]}}`,
  ),
  (
    "kept/days/2021-03-01.json",
    `{"sha256":"e5136024a53720c24ba5c0d3dd342d2d7174e9ef9081e0854f23efa6817c0e5f","record":{"day":18687,"entries":[{"path":"a","content":{"link":"b"}},{"path":"b","content":{"file":{"sha256":"b20a0140daa4b8d0d32f6b9892e90c4afc46ed0480c50288f5367d47b4f70106","modified":"1799358193127483427","source":{"edition":[1,[]]}}}}],"boilerplate":[]}}`,
  ),
  ("kept/editions/000001-b/dates.txt", "b, seen 2021-03-01\n"),
  ("kept/editions/000001-b/page", "Pay 5"),
]

// One night with the page a and the failed page b, from when only a count of those was kept.
pub const with_failed_page: List<(Text, Text)> = [
  (
    "kept/catalog.json",
    `{"sha256":"d9a2e8e8b949462233dffc70d25a22ffccc5ab44db54f61b91ee56a04458210a","record":{"rules":{"boilerplate":[],"failed_pages":[{"files":"*","contains":"503"}],"not_pages":[],"complete":[],"incomplete":[]},"snapshots":[{"day":18687,"marker":"absent","page_count":1,"failed_page_count":1}],"editions":[{"key":"ead76f8e70b5dd3b1a07a92c25c425b2b27198728862103d65c31c621e52a6aa","folder":"editions/000001-a","file_name":"page","slots":[],"title":""}],"addresses":{"a":{"runs":[{"edition":1,"first":18687,"last":18687}]}},"other_files":["7182dd431b5c8833ed3c8a02c8615780df8dca7d83ed4166962b207f45a656b5"]}}`,
  ),
  (
    "kept/days/2021-03-01.json",
    `{"sha256":"f5f55028eac42909f1ba98ad8bd7c7ef7dee403c0bd1e36b3cb1402c0192c37e","record":{"day":18687,"entries":[{"path":"a","content":{"file":{"sha256":"559aead08264d5795d3909718cdd05abd49572e84fe55590eef31a88a08fdffd","modified":"1799359521335082303","source":{"edition":[1,[]]}}}},{"path":"b","content":{"file":{"sha256":"7182dd431b5c8833ed3c8a02c8615780df8dca7d83ed4166962b207f45a656b5","modified":"1799359521335113997","source":"other_file"}}}],"boilerplate":[]}}`,
  ),
  ("kept/editions/000001-a/dates.txt", "a, seen 2021-03-01\n"),
  ("kept/editions/000001-a/page", "A"),
  ("kept/other/7182dd431b5c8833ed3c8a02c8615780df8dca7d83ed4166962b207f45a656b5", "503"),
]
