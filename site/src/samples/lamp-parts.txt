檯燈控制板 V1.2
位號	數量	規格	封裝	備註
LED1～LED6	6	暖白	2835	標準版 LED5、LED6 不上件
R1～R6	6	4R7/1%	0805	標準版 R5、R6 不上件
R7	1	10K/5%	0603	豪華版改用 22K
R8	1	NC/0R	0603	
C1、C2	2	4u7/25V/X5R	0805	
C3	1	104	0603	
U1	1	TTP223	SOT23-6	僅豪華版上件
Q1	1	AO3400A	SOT23	
