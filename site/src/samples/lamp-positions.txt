位號	X座標(mil)	Y座標(mil)	角度	板面	封裝
LED1	200	760	0	正面	LED_2835_3.5x2.8mm
LED2	430	760	0	正面	LED_2835_3.5x2.8mm
LED3	660	760	0	正面	LED_2835_3.5x2.8mm
LED4	890	760	0	正面	LED_2835_3.5x2.8mm
LED5	1120	760	0	正面	LED_2835_3.5x2.8mm
LED6	1350	760	0	正面	LED_2835_3.5x2.8mm
R1	200	540	0	正面	R0805
R2	430	540	0	正面	R0805
R3	660	540	0	正面	R0805
R4	890	540	0	正面	R0805
R5	1120	540	0	正面	R0805
R6	1350	540	0	正面	R0805
R7	890	300	0	正面	R0603
R8	890	150	0	正面	R0603
C1	200	300	0	正面	C0805
C2	200	150	0	正面	C0805
C3	430	220	0	正面	C0603
U1	660	220	0	正面	SOT23-6
Q1	1200	220	0	正面	SOT23
