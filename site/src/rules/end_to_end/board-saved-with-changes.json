{"name":"","parts_text":"Ref,Value,Package,Note\nC1,10uF,1206,NP\nC2,1uF,0402,NP\nR1,1k,0603,pro only\nR2,2k,0402,DNP","positions_text":"Ref,X,Y,Footprint\nC1,0,0,1206\nC2,2,0,0402\nR1,4,0,0402\nR2,6,0,0402","variants":[{"id":1,"name":"Basic","boards":100},{"id":2,"name":"Pro","boards":100}],"passive_spares":{"percent":3,"at_least":50},"other_spares":{"percent":1,"at_least":2},"reels":[],"decisions":[{"variant_id":1,"label":"C1","conflict":{"problems":[{"doubt":"NP may mean that it isn't fitted, or may describe the part."}],"options":[{"kind":"capacitor","value":{"amount":{"unit":"farad","steps":10000000000}},"package":"1206","ratings":[],"number":""}]},"part":{"kind":"capacitor","value":{"amount":{"unit":"farad","steps":10000000000}},"package":"1206","ratings":[],"number":""}},{"variant_id":2,"label":"C1","conflict":{"problems":[{"doubt":"NP may mean that it isn't fitted, or may describe the part."}],"options":[{"kind":"capacitor","value":{"amount":{"unit":"farad","steps":10000000000}},"package":"1206","ratings":[],"number":""}]},"part":{"kind":"capacitor","value":{"amount":{"unit":"farad","steps":10000000000}},"package":"1206","ratings":[],"number":""}},{"variant_id":2,"label":"R1","conflict":{"problems":[{"wrong_footprint":["0603","0402"]}],"options":[{"kind":"resistor","value":{"amount":{"unit":"ohm","steps":1000000000}},"package":"0603","ratings":[],"number":""}]},"part":{"kind":"resistor","value":{"amount":{"unit":"ohm","steps":1000000000}},"package":"0603","ratings":[],"number":""}}],"not_about_fitting":[],"changes":[[{"variant_id":2,"label":"R2"},{"part":{"kind":"resistor","value":{"amount":{"unit":"ohm","steps":0}},"package":"0402","ratings":[],"number":""},"reason":"","basis":{"found":"empty","footprints":[{"name":"0402","ratings":[]}],"is_placed":true}}],[{"variant_id":1,"label":"C2"},{"reason":"","basis":{"found":{"conflict":{"problems":[{"doubt":"NP may mean that it isn't fitted, or may describe the part."}],"options":[{"kind":"capacitor","value":{"amount":{"unit":"farad","steps":1000000000}},"package":"0402","ratings":[],"number":""}]}},"footprints":[{"name":"0402","ratings":[]}],"is_placed":true}}],[{"variant_id":2,"label":"C2"},{"reason":"","basis":{"found":{"conflict":{"problems":[{"doubt":"NP may mean that it isn't fitted, or may describe the part."}],"options":[{"kind":"capacitor","value":{"amount":{"unit":"farad","steps":1000000000}},"package":"0402","ratings":[],"number":""}]}},"footprints":[{"name":"0402","ratings":[]}],"is_placed":true}}]],"quantities":[]}