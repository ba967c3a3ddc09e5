{"name":"","parts_text":"Ref|Value|Package|Note\nC1|10uF|1206|NP\nR1|10k|0402|omit on basic\nR2|1k|0402 0603|","positions_text":"Ref,X,Y\nC1,0,0\nR1,0,0\nR2,0,0\n","variants":[{"id":1,"name":"Basic","boards":100},{"id":2,"name":"Pro","boards":100}],"passive_spares":{"percent":3,"at_least":50},"other_spares":{"percent":1,"at_least":2},"reels":[],"decisions":[{"variant_id":1,"label":"C1","conflict":{"problems":[{"doubt":"NP may mean that it isn't fitted, or may describe the part."}],"options":[{"kind":"capacitor","value":{"amount":{"unit":"farad","steps":10000000000}},"package":"1206","ratings":[],"number":""}]},"part":{"kind":"capacitor","value":{"amount":{"unit":"farad","steps":10000000000}},"package":"1206","ratings":[],"number":""},"seen":{"unclear_rows":[{"note":"NP","cells":["10uF","1206","","",""],"variant_ids":[]}],"demands":[]}},{"variant_id":2,"label":"C1","conflict":{"problems":[{"doubt":"NP may mean that it isn't fitted, or may describe the part."}],"options":[{"kind":"capacitor","value":{"amount":{"unit":"farad","steps":10000000000}},"package":"1206","ratings":[],"number":""}]},"part":{"kind":"capacitor","value":{"amount":{"unit":"farad","steps":10000000000}},"package":"1206","ratings":[],"number":""},"seen":{"unclear_rows":[{"note":"NP","cells":["10uF","1206","","",""],"variant_ids":[]}],"demands":[]}},{"variant_id":1,"label":"R2","conflict":{"problems":[{"doubt":"The row gives both 0402 and 0603 as its package."}],"options":[{"kind":"resistor","value":{"amount":{"unit":"ohm","steps":1000000000}},"package":"0402","ratings":[{"words":"0603"}],"number":""}]},"seen":{"unclear_rows":[{"note":"","cells":["1k","0402 0603","","",""],"variant_ids":[]}],"demands":[]}},{"variant_id":2,"label":"R2","conflict":{"problems":[{"doubt":"The row gives both 0402 and 0603 as its package."}],"options":[{"kind":"resistor","value":{"amount":{"unit":"ohm","steps":1000000000}},"package":"0402","ratings":[{"words":"0603"}],"number":""}]},"seen":{"unclear_rows":[{"note":"","cells":["1k","0402 0603","","",""],"variant_ids":[]}],"demands":[]}}],"not_about_fitting":[],"changes":[[{"variant_id":1,"label":"R1"},{"part":{"kind":"resistor","value":{"amount":{"unit":"ohm","steps":22000000000}},"package":"0402","ratings":[],"number":""},"reason":"","basis":{"found":"empty","footprints":[{"name":"","ratings":[]}],"is_placed":true},"seen":{"unclear_rows":[],"demands":["omit_here"]}}]],"quantities":[]}