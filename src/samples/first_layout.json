{"entries":[
{"action":{"record":{"date":"2021-01-01","change":{"move":{"leavers":[],"arrivals":[{"person":"Anna","room":"1"},{"person":"Ben","room":"2"}],"opt_outs":[]}}}},"settlement":{"postings":[],"payments":[]},"is_correction":false,"paid":[],"is_withdrawn":false},
{"action":{"record":{"date":"2021-01-01","change":{"purchase":{"item":"washer","receipt":{"price":48700,"payers":["Anna"]},"worthless_on":"2025-01-01","without":[]}}}},"settlement":{"postings":[{"cause":{"person":"Anna","item":"washer","date":"2021-01-01","reason":{"paid":{"kind":"purchase","cents":48700,"people":1}}},"cents":48700,"is_taken_back":false},{"cause":{"person":"Anna","item":"washer","date":"2021-01-01","reason":{"shared":{"kind":"purchase","cents":48700,"people":2}}},"cents":-24350,"is_taken_back":false},{"cause":{"person":"Ben","item":"washer","date":"2021-01-01","reason":{"shared":{"kind":"purchase","cents":48700,"people":2}}},"cents":-24350,"is_taken_back":false}],"payments":[{"payer":"Ben","payee":"Anna","cents":24350}]},"is_correction":false,"paid":[1],"is_withdrawn":false},
{"action":{"record":{"date":"2021-10-28","change":{"move":{"leavers":["Ben"],"arrivals":[{"person":"Emil","room":"2"}],"opt_outs":[]}}}},"settlement":{"postings":[{"cause":{"person":"Ben","item":"washer","date":"2021-10-28","reason":{"traded":{"value":38700,"before":2}}},"cents":19350,"is_taken_back":false},{"cause":{"person":"Emil","item":"washer","date":"2021-10-28","reason":{"traded":{"value":38700,"after":2}}},"cents":-19350,"is_taken_back":false}],"payments":[{"payer":"Emil","payee":"Ben","cents":19350}]},"is_correction":false,"paid":[],"is_withdrawn":false},
{"action":{"replace":[2,{"date":"2021-01-01","change":{"purchase":{"item":"washer","receipt":{"price":97400,"payers":["Anna"]},"worthless_on":"2025-01-01","without":[]}}}]},"settlement":{"postings":[{"cause":{"person":"Anna","item":"washer","date":"2021-01-01","reason":{"paid":{"kind":"purchase","cents":48700,"people":1}}},"cents":-48700,"is_taken_back":true},{"cause":{"person":"Anna","item":"washer","date":"2021-01-01","reason":{"shared":{"kind":"purchase","cents":48700,"people":2}}},"cents":24350,"is_taken_back":true},{"cause":{"person":"Ben","item":"washer","date":"2021-01-01","reason":{"shared":{"kind":"purchase","cents":48700,"people":2}}},"cents":24350,"is_taken_back":true},{"cause":{"person":"Ben","item":"washer","date":"2021-10-28","reason":{"traded":{"value":38700,"before":2}}},"cents":-19350,"is_taken_back":true},{"cause":{"person":"Emil","item":"washer","date":"2021-10-28","reason":{"traded":{"value":38700,"after":2}}},"cents":19350,"is_taken_back":true},{"cause":{"person":"Anna","item":"washer","date":"2021-01-01","reason":{"paid":{"kind":"purchase","cents":97400,"people":1}}},"cents":97400,"is_taken_back":false},{"cause":{"person":"Anna","item":"washer","date":"2021-01-01","reason":{"shared":{"kind":"purchase","cents":97400,"people":2}}},"cents":-48700,"is_taken_back":false},{"cause":{"person":"Ben","item":"washer","date":"2021-01-01","reason":{"shared":{"kind":"purchase","cents":97400,"people":2}}},"cents":-48700,"is_taken_back":false},{"cause":{"person":"Ben","item":"washer","date":"2021-10-28","reason":{"traded":{"value":77400,"before":2}}},"cents":38700,"is_taken_back":false},{"cause":{"person":"Emil","item":"washer","date":"2021-10-28","reason":{"traded":{"value":77400,"after":2}}},"cents":-38700,"is_taken_back":false}],"payments":[{"payer":"Emil","payee":"Anna","cents":19350},{"payer":"Ben","payee":"Anna","cents":5000}]},"is_correction":true,"paid":[],"is_withdrawn":false},
{"action":{"record":{"date":"2021-06-01","change":{"repair":{"item":"washer","receipt":{"price":8000,"payers":["Anna"]},"kind":"upkeep"}}}},"settlement":{"postings":[{"cause":{"person":"Anna","item":"washer","date":"2021-06-01","reason":{"paid":{"kind":"repair","cents":8000,"people":1}}},"cents":8000,"is_taken_back":false},{"cause":{"person":"Anna","item":"washer","date":"2021-06-01","reason":{"shared":{"kind":"repair","cents":8000,"people":2}}},"cents":-4000,"is_taken_back":false},{"cause":{"person":"Ben","item":"washer","date":"2021-06-01","reason":{"shared":{"kind":"repair","cents":8000,"people":2}}},"cents":-4000,"is_taken_back":false}],"payments":[{"payer":"Ben","payee":"Anna","cents":4000}]},"is_correction":true,"paid":[],"is_withdrawn":true},
{"action":{"retract":5},"settlement":{"postings":[],"payments":[]},"is_correction":true,"paid":[],"is_withdrawn":false}
]}
