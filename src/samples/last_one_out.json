{"entries":[
{"action":{"record":{"date":"2022-10-01","change":{"move":{"leavers":[],"arrivals":[{"person":"Anna","room":"1"},{"person":"Ben","room":"2"}],"opt_outs":[]}}}},"settlement":{"postings":[],"payments":[]},"is_correction":false,"paid":[],"is_withdrawn":false},
{"action":{"record":{"date":"2022-10-05","change":{"purchase":{"item":"washer","receipt":{"price":48000,"payers":["Anna"]},"worthless_on":"2030-10-05","without":[]}}}},"settlement":{"postings":[{"cause":{"person":"Anna","item":"washer","date":"2022-10-05","reason":{"paid":{"kind":"purchase","cents":48000,"people":1}}},"cents":48000,"is_taken_back":false},{"cause":{"person":"Anna","item":"washer","date":"2022-10-05","reason":{"shared":{"kind":"purchase","cents":48000,"people":2}}},"cents":-24000,"is_taken_back":false},{"cause":{"person":"Ben","item":"washer","date":"2022-10-05","reason":{"shared":{"kind":"purchase","cents":48000,"people":2}}},"cents":-24000,"is_taken_back":false}],"payments":[{"payer":"Ben","payee":"Anna","cents":24000}]},"is_correction":false,"paid":[],"is_withdrawn":false},
{"action":{"record":{"date":"2024-04-01","change":{"move":{"leavers":["Anna"],"arrivals":[],"opt_outs":[]}}}},"settlement":{"postings":[{"cause":{"person":"Anna","item":"washer","date":"2024-04-01","reason":{"traded":{"value":39063,"before":2}}},"cents":19532,"is_taken_back":false},{"cause":{"person":"Ben","item":"washer","date":"2024-04-01","reason":{"traded":{"value":39063,"before":2,"after":1}}},"cents":-19532,"is_taken_back":false}],"payments":[{"payer":"Ben","payee":"Anna","cents":19532}]},"is_correction":false,"paid":[1],"is_withdrawn":false},
{"action":{"record":{"date":"2024-04-01","change":{"move":{"leavers":["Ben"],"arrivals":[],"opt_outs":[]}}}},"settlement":{"postings":[],"payments":[]},"is_correction":false,"paid":[],"is_withdrawn":false}
]}
