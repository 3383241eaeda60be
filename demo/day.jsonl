{"story":"HARBOUR-FIRE","number":1,"kind":"flash","time":"2027-01-08T06:02:00Z","paragraphs":["Fire breaks out at Port Ansel grain terminal, two people hurt."]}
{"story":"CENTRAL-BANK","number":1,"kind":"flash","time":"2027-01-08T06:05:00Z","paragraphs":["Central bank holds its main rate at 3.25 percent."]}
{"story":"HARBOUR-FIRE","number":2,"kind":"add","time":"2027-01-08T06:11:00Z","paragraphs":["The fire began shortly before 5 a.m. in a conveyor tower on the east quay, the harbour authority said.","A night watchman has been arrested on suspicion of arson, a police source said.","Ferries to the outer islands are suspended until further notice."]}
{"story":"CENTRAL-BANK","number":2,"kind":"add","time":"2027-01-08T06:14:00Z","paragraphs":["The board voted seven to two, with the minority favouring a cut.","Governor Inés Marchetti said that inflation was easing more slowly than forecast."]}
{"story":"HARBOUR-FIRE","number":4,"kind":"add","time":"2027-01-08T06:31:00Z","paragraphs":["About 60 firefighters are at the scene, and residents of the Old Town have been told to keep their windows shut."]}
{"story":"HARBOUR-FIRE","number":3,"kind":"correct","time":"2027-01-08T06:24:00Z","piece":1,"paragraph":1,"text":"Fire breaks out at Port Ansel grain terminal, five people hurt.","reason":"Hospital updates the count"}
{"story":"MINISTER-RESIGNS","number":1,"kind":"flash","time":"2027-01-08T06:40:00Z","paragraphs":["Transport minister resigns, according to a post on her account."]}
{"story":"RAIL-STRIKE","number":1,"kind":"flash","time":"2027-01-08T06:44:00Z","paragraphs":["Rail union calls a 48-hour strike from Monday."]}
{"story":"MINISTER-RESIGNS","number":2,"kind":"withdraw","time":"2027-01-08T06:49:00Z","reason":"The account was a fake"}
{"story":"CENTRAL-BANK","number":3,"kind":"replace","time":"2027-01-08T06:55:00Z","paragraphs":["The central bank held its main rate at 3.25 percent on Friday, and signalled no cut before summer.","The crown rose half a percent after the decision.","The board voted seven to two, with the minority favouring a cut."]}
{"story":"RAIL-STRIKE","number":3,"kind":"add","time":"2027-01-08T07:02:00Z","paragraphs":["The operator said that it would run one train in four, and urged people to work from home."]}
{"story":"HARBOUR-FIRE","number":5,"kind":"withdraw","time":"2027-01-08T07:10:00Z","piece":2,"paragraph":2,"reason":"Police say that nobody has been arrested"}
{"story":"HARBOUR-FIRE","number":6,"kind":"add","time":"2027-01-08T07:26:00Z","paragraphs":["The fire was under control by 7:15 a.m., the fire service said. Its cause isn't yet known."]}
