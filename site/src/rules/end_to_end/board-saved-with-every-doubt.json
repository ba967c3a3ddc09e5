{"name":"","parts_text":"Ref|Value|Package|Note|Qty|MPN|Reel|Other\nR1|1k|0402||2\nR2|1k|0402||||big\nD1-D2|LED|0603|D1 red; D2 green\nR3|1k|0402 pro only\nR4|1k|0402|||||DNP\nSW1|SPST|SMD|NC\nU1|DHT22|SIP-4|VCC, NC\nR5|1k|0402|pull-up|||||extra\nR6|1k/NC|0402|except pro\nR7|1k|0402|omit on basic, but keep R7\nR8|1k|0402|NP\nR9|1k|0402|omit on lite\nR10|1k|0402|pro\nR11|1k|0402|DNP, except pro\nR12|1k|0402|omit on basic; fit on basic\nR13|1k|0402|pro only; 22k on basic\nR14|1k|0402|22k on basic; 33k on basic\nR15|1k|0402|fit on pro\nR16||0402\nC1|104|0402\nR17|1k|0402 0603\nR18|1k|0402|must be 1%\nR19|1k|0402|||X1\nR20|2k|0402|DNP||X1\nR21|3k|0402|DNP||X1\nR22|4k|0402|DNP||X1\nR23|5k|0402|DNP||X1\nR24|1k/NC|0402|fit on basic\nR25|1k|0402|2uF on basic\nR26|1k 1% 5%|0402\nR27|1k","positions_text":"Ref,X,Y\nR1,0,0\nR2,0,0\nD1,0,0\nD2,0,0\nR3,0,0\nR4,0,0\nSW1,0,0\nU1,0,0\nR5,0,0\nR6,0,0\nR7,0,0\nR8,0,0\nR9,0,0\nR10,0,0\nR11,0,0\nR12,0,0\nR13,0,0\nR14,0,0\nR15,0,0\nR16,0,0\nC1,0,0\nR17,0,0\nR18,0,0\nR19,0,0\nR20,0,0\nR21,0,0\nR22,0,0\nR23,0,0\nR24,0,0\nR25,0,0\nR26,0,0\nR27,0,0\n","variants":[{"id":1,"name":"Basic","boards":100},{"id":2,"name":"Pro","boards":100}],"passive_spares":{"percent":3,"at_least":50},"other_spares":{"percent":1,"at_least":2},"reels":[],"decisions":[{"variant_id":1,"label":"C1","conflict":{"problems":[{"doubt":"“104” can't be read as one capacitor value."}],"options":[{"kind":"capacitor","value":{"words":"104"},"package":"0402","ratings":[],"number":""}]},"seen":{"unclear_rows":[{"note":"","cells":["104","0402","","",""],"variant_ids":[]}],"demands":[]}},{"variant_id":1,"label":"D1","conflict":{"problems":[{"doubt":"The note “D1 red; D2 green” may rate the row's parts differently. Give each part a row of its own."}],"options":[{"kind":"diode","value":{"words":"LED"},"package":"0603","ratings":[{"words":"GREEN"},{"words":"RED"}],"number":""}]},"seen":{"unclear_rows":[{"note":"D1 red; D2 green","cells":["LED","0603","","",""],"variant_ids":[]}],"demands":[]}},{"variant_id":1,"label":"D2","conflict":{"problems":[{"doubt":"The note “D1 red; D2 green” may rate the row's parts differently. Give each part a row of its own."}],"options":[{"kind":"diode","value":{"words":"LED"},"package":"0603","ratings":[{"words":"GREEN"},{"words":"RED"}],"number":""}]},"seen":{"unclear_rows":[{"note":"D1 red; D2 green","cells":["LED","0603","","",""],"variant_ids":[]}],"demands":[]}},{"variant_id":1,"label":"R1","conflict":{"problems":[{"doubt":"The row's quantity is 2, but it has 1 label."}],"options":[{"kind":"resistor","value":{"amount":{"unit":"ohm","steps":1000000000}},"package":"0402","ratings":[],"number":""}]},"seen":{"unclear_rows":[{"note":"","cells":["1k","0402","","",""],"variant_ids":[]}],"demands":[]}},{"variant_id":1,"label":"R2","conflict":{"problems":[{"doubt":"The row's reel size is “big”, which isn't a number such as 5000."}],"options":[{"kind":"resistor","value":{"amount":{"unit":"ohm","steps":1000000000}},"package":"0402","ratings":[],"number":""}]},"seen":{"unclear_rows":[{"note":"","cells":["1k","0402","","",""],"variant_ids":[]}],"demands":[]}},{"variant_id":1,"label":"R3","conflict":{"problems":[{"doubt":"“0402 pro only” may hold a variant note, which belongs in a Note column."}],"options":[{"kind":"resistor","value":{"amount":{"unit":"ohm","steps":1000000000}},"package":"0402","ratings":[],"number":""}]},"seen":{"unclear_rows":[{"note":"","cells":["1k","0402 pro only","","",""],"variant_ids":[]}],"demands":[]}},{"variant_id":1,"label":"R4","conflict":{"problems":[{"doubt":"“DNP” is in the column “Other”, so it may not be for every variant."}],"options":[{"kind":"resistor","value":{"amount":{"unit":"ohm","steps":1000000000}},"package":"0402","ratings":[],"number":""}]},"seen":{"unclear_rows":[{"note":"DNP","cells":["1k","0402","","",""],"variant_ids":[]}],"demands":["omit_everywhere"]}},{"variant_id":1,"label":"R5","conflict":{"problems":[{"doubt":"The row has more cells than there are headings."},{"doubt":"Its note is “pull-up”."}],"options":[{"kind":"resistor","value":{"amount":{"unit":"ohm","steps":1000000000}},"package":"0402","ratings":[],"number":""}]},"seen":{"unclear_rows":[{"note":"pull-up","cells":["1k","0402","","","","R5","1k","0402","pull-up","extra"],"variant_ids":[]}],"demands":[]}},{"variant_id":1,"label":"R6","conflict":{"problems":[{"doubt":"A cell says to omit it, and the note may make an exception."},{"doubt":"Its note is “except pro”."}],"options":[{"kind":"resistor","value":{"amount":{"unit":"ohm","steps":1000000000}},"package":"0402","ratings":[],"number":""}]},"seen":{"unclear_rows":[{"note":"except pro","cells":["1k/NC","0402","","",""],"variant_ids":[2]}],"demands":["omit_everywhere"]}},{"variant_id":1,"label":"R7","conflict":{"problems":[{"doubt":"The note “omit on basic, but keep R7” may say more about R7 than can be followed."}],"options":[{"kind":"resistor","value":{"amount":{"unit":"ohm","steps":1000000000}},"package":"0402","ratings":[],"number":""}]},"seen":{"unclear_rows":[{"note":"omit on basic, but keep R7","cells":["1k","0402","","",""],"variant_ids":[1]}],"demands":["omit_here"]}},{"variant_id":1,"label":"R8","conflict":{"problems":[{"doubt":"NP may mean that it isn't fitted, or may describe the part."}],"options":[{"kind":"resistor","value":{"amount":{"unit":"ohm","steps":1000000000}},"package":"0402","ratings":[],"number":""}]},"seen":{"unclear_rows":[{"note":"NP","cells":["1k","0402","","",""],"variant_ids":[]}],"demands":[]}},{"variant_id":1,"label":"R9","conflict":{"problems":[{"doubt":"The note “omit on lite” isn't clear: “lite” isn't one of the variants named in Paste."}],"options":[{"kind":"resistor","value":{"amount":{"unit":"ohm","steps":1000000000}},"package":"0402","ratings":[],"number":""}]},"seen":{"unclear_rows":[{"note":"omit on lite","cells":["1k","0402","","",""],"variant_ids":[]}],"demands":[]}},{"variant_id":1,"label":"R10","conflict":{"problems":[{"doubt":"The note “pro” doesn't clearly say where the part is fitted."}],"options":[{"kind":"resistor","value":{"amount":{"unit":"ohm","steps":1000000000}},"package":"0402","ratings":[],"number":""}]},"seen":{"unclear_rows":[{"note":"pro","cells":["1k","0402","","",""],"variant_ids":[]}],"demands":[]}},{"variant_id":1,"label":"R11","conflict":{"problems":[{"doubt":"The punctuation in “DNP, except pro” leaves unclear what goes with what."}],"options":[{"kind":"resistor","value":{"amount":{"unit":"ohm","steps":1000000000}},"package":"0402","ratings":[],"number":""}]},"seen":{"unclear_rows":[{"note":"DNP, except pro","cells":["1k","0402","","",""],"variant_ids":[2]}],"demands":["omit_everywhere"]}},{"variant_id":1,"label":"R12","conflict":{"problems":[{"doubt":"The note says both to fit it and to omit it."}],"options":[{"kind":"resistor","value":{"amount":{"unit":"ohm","steps":1000000000}},"package":"0402","ratings":[],"number":""}]},"seen":{"unclear_rows":[{"note":"omit on basic; fit on basic","cells":["1k","0402","","",""],"variant_ids":[1,1]}],"demands":["omit_here","fit_here"]}},{"variant_id":1,"label":"R13","conflict":{"problems":[{"doubt":"The note says both to fit it and that it's only for another variant."}],"options":[{"kind":"resistor","value":{"amount":{"unit":"ohm","steps":1000000000}},"package":"0402","ratings":[],"number":""}]},"seen":{"unclear_rows":[{"note":"pro only; 22k on basic","cells":["1k","0402","","",""],"variant_ids":[2,1]}],"demands":[{"use":{"unit":"ohm","steps":22000000000}}]}},{"variant_id":1,"label":"R14","conflict":{"problems":[{"doubt":"The note gives it more than one value."}],"options":[{"kind":"resistor","value":{"amount":{"unit":"ohm","steps":1000000000}},"package":"0402","ratings":[],"number":""}]},"seen":{"unclear_rows":[{"note":"22k on basic; 33k on basic","cells":["1k","0402","","",""],"variant_ids":[1,1]}],"demands":[{"use":{"unit":"ohm","steps":22000000000}},{"use":{"unit":"ohm","steps":33000000000}}]}},{"variant_id":1,"label":"R15","conflict":{"problems":[{"doubt":"The note says to fit it on another variant, but not “only” there."}],"options":[{"kind":"resistor","value":{"amount":{"unit":"ohm","steps":1000000000}},"package":"0402","ratings":[],"number":""}]},"seen":{"unclear_rows":[{"note":"fit on pro","cells":["1k","0402","","",""],"variant_ids":[2]}],"demands":[]}},{"variant_id":1,"label":"R16","conflict":{"problems":[{"doubt":"The row has no value or part number."}],"options":[]},"seen":{"unclear_rows":[{"note":"","cells":["","0402","","",""],"variant_ids":[]}],"demands":[]}},{"variant_id":1,"label":"R17","conflict":{"problems":[{"doubt":"The row gives both 0402 and 0603 as its package."}],"options":[{"kind":"resistor","value":{"amount":{"unit":"ohm","steps":1000000000}},"package":"0402","ratings":[{"words":"0603"}],"number":""}]},"seen":{"unclear_rows":[{"note":"","cells":["1k","0402 0603","","",""],"variant_ids":[]}],"demands":[]}},{"variant_id":1,"label":"R18","conflict":{"problems":[{"doubt":"The note mentions 1%, which isn't among the row's ratings."}],"options":[{"kind":"resistor","value":{"amount":{"unit":"ohm","steps":1000000000}},"package":"0402","ratings":[],"number":""}]},"seen":{"unclear_rows":[{"note":"must be 1%","cells":["1k","0402","","",""],"variant_ids":[]}],"demands":[]}},{"variant_id":1,"label":"R19","conflict":{"problems":[{"doubt":"Its part number, X1, is given to 2 kΩ and 3 kΩ and 4 kΩ and others too."}],"options":[{"kind":"resistor","value":{"amount":{"unit":"ohm","steps":1000000000}},"package":"0402","ratings":[],"number":"X1"}]},"seen":{"unclear_rows":[{"note":"","cells":["1k","0402","","X1",""],"variant_ids":[]}],"demands":[]}},{"variant_id":1,"label":"R24","conflict":{"problems":[{"doubt":"The value says to omit it, and the note to fit it."}],"options":[{"kind":"resistor","value":{"amount":{"unit":"ohm","steps":1000000000}},"package":"0402","ratings":[],"number":""}]},"seen":{"unclear_rows":[{"note":"fit on basic","cells":["1k/NC","0402","","",""],"variant_ids":[1]}],"demands":["fit_here","omit_everywhere"]}},{"variant_id":1,"label":"R25","conflict":{"problems":[{"doubt":"The note's “2uF” isn't a value that this kind of part can have."}],"options":[{"kind":"resistor","value":{"amount":{"unit":"ohm","steps":1000000000}},"package":"0402","ratings":[],"number":""}]},"seen":{"unclear_rows":[{"note":"2uF on basic","cells":["1k","0402","","",""],"variant_ids":[1]}],"demands":[]}},{"variant_id":1,"label":"R26","conflict":{"problems":[{"doubt":"It's rated both 1% and 5%."}],"options":[{"kind":"resistor","value":{"amount":{"unit":"ohm","steps":1000000000}},"package":"0402","ratings":[{"amount":{"unit":"percent","steps":1000000}},{"amount":{"unit":"percent","steps":5000000}}],"number":""}]},"seen":{"unclear_rows":[{"note":"","cells":["1k 1% 5%","0402","","",""],"variant_ids":[]}],"demands":[]}},{"variant_id":1,"label":"R27","conflict":{"problems":[{"doubt":"Neither the list nor the layout gives its package."}],"options":[{"kind":"resistor","value":{"amount":{"unit":"ohm","steps":1000000000}},"package":"","ratings":[],"number":""}]},"seen":{"unclear_rows":[],"demands":[]}},{"variant_id":1,"label":"SW1","conflict":{"problems":[{"doubt":"NC may mean that it isn't fitted, or is normally closed."}],"options":[{"kind":"switch","value":{"words":"SPST"},"package":"SMD","ratings":[],"number":""}]},"seen":{"unclear_rows":[{"note":"NC","cells":["SPST","SMD","","",""],"variant_ids":[]}],"demands":["omit_everywhere"]}},{"variant_id":1,"label":"U1","conflict":{"problems":[{"doubt":"NC may mean that it isn't fitted, or that a pin isn't connected."},{"doubt":"Its note is “VCC, NC”."}],"options":[{"kind":"circuit","value":{"words":"DHT22"},"package":"SIP-4","ratings":[],"number":""}]},"seen":{"unclear_rows":[{"note":"VCC, NC","cells":["DHT22","SIP-4","","",""],"variant_ids":[]}],"demands":["omit_everywhere"]}}],"not_about_fitting":[],"changes":[],"quantities":[]}