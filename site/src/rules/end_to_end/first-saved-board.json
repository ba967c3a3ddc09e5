{"name":"Old","parts_text":"Ref,Value,Package\nR1,1k 1%,0603\nC1,100n 16V,0402","positions_text":"Ref,X,Y,Footprint\nR1,0,0,0402\nC1,1,1,0402","variants":[{"id":1,"name":"Standard","boards":100}],"passive_spares":{"percent":3,"at_least":50},"other_spares":{"percent":1,"at_least":2},"reels":[[{"kind":"capacitor","value":{"amount":{"unit":"farad","steps":100000000}},"package":"0402","ratings":[{"amount":{"unit":"volt","steps":16000000}}],"number":""},500]],"decisions":[{"variant_id":1,"label":"R1","conflict":{"problems":[{"wrong_footprint":["0603","0402"]}],"options":[{"kind":"resistor","value":{"amount":{"unit":"ohm","steps":1000000000}},"package":"0603","ratings":[{"amount":{"unit":"percent","steps":1000000}}],"number":""}]},"part":{"kind":"resistor","value":{"amount":{"unit":"ohm","steps":1000000000}},"package":"0603","ratings":[{"amount":{"unit":"percent","steps":1000000}}],"number":""}}]}
