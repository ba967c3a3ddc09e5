Ref   X(mm)  Y(mm)  Rot  Side    Footprint
R1    11.00   6.40    0  top     R_0402_1005Metric
R2    15.20   6.40    0  top     R_0402_1005Metric
R3    19.40   6.40    0  top     R_0402_1005Metric
R4    23.60   6.40    0  top     R_0402_1005Metric
R5    27.80   6.40    0  top     R_0402_1005Metric
R6    32.00   6.40    0  top     R_0402_1005Metric
R7    36.20   6.40    0  top     R_0402_1005Metric
R8    40.40   6.40    0  top     R_0402_1005Metric
R9    10.00  12.00    0  top     R_0402_1005Metric
R10   13.80  12.00    0  top     R_0402_1005Metric
R11   32.60  18.60    0  top     R_0402_1005Metric
R12   32.60  15.40    0  top     R_0402_1005Metric
R13   29.00  15.40    0  top     R_0402_1005Metric
R14   24.60  26.40    0  top     R_0402_1005Metric
R15   28.40  26.40    0  top     R_0402_1005Metric
R16   24.60  30.40    0  top     R_0402_1005Metric
R17   40.50  30.00    0  top     R_2512_6332Metric
R18   28.40  30.40    0  top     R_0402_1005Metric
R19   24.00   9.00  180  bottom  R_0402_1005Metric
C1     9.00  30.40    0  top     C_0805_2012Metric
C2    20.00  30.40  180  top     C_0805_2012Metric
C3    24.00  22.60    0  top     C_0402_1005Metric
C4    18.80  18.60  180  top     C_0402_1005Metric
C5    18.80  15.40  180  top     C_0402_1005Metric
C6    29.00  18.60    0  top     C_0402_1005Metric
C7    19.60  11.00  180  top     C_0402_1005Metric
C8    28.40  11.00    0  top     C_0402_1005Metric
C9    48.40  25.40    0  top     C_0402_1005Metric
C10   49.00  20.00   90  top     C_0805_2012Metric
C11   49.00  15.00   90  top     C_0402_1005Metric
C12   33.40  23.40    0  top     C_0402_1005Metric
C13   24.00  24.00    0  bottom  C_0402_1005Metric
LED1  11.00   3.00  180  top     LED_0603_1608Metric
LED2  15.20   3.00  180  top     LED_0603_1608Metric
LED3  19.40   3.00  180  top     LED_0603_1608Metric
LED4  23.60   3.00  180  top     LED_0603_1608Metric
LED5  27.80   3.00  180  top     LED_0603_1608Metric
LED6  32.00   3.00  180  top     LED_0603_1608Metric
LED7  36.20   3.00  180  top     LED_0603_1608Metric
LED8  40.40   3.00  180  top     LED_0603_1608Metric
L1    20.00  26.40    0  top     L_0805_2012Metric
Y1    24.00  11.00    0  top     XTAL_3215_3.2x1.5mm
F1     9.00  26.00    0  top     F_1206_3216Metric
D1    12.00  17.00    0  top     SOT-23-6
D2    14.40  23.00  180  top     D_SOD-123
Q1    33.40  30.00    0  top     SOT-23
U1    24.00  17.00    0  top     QFN-32_5x5mm
U2    14.60  29.60    0  top     SOT-23-5
U3    48.40  30.00    0  top     DFN-4_1.5x1.5mm
U4    41.00  17.40    0  top     LGA-20_10x10mm
U5    24.00  17.00    0  bottom  SOIC-8_3.9x4.9mm
J1     3.60  17.00  270  top     USB-C_9x7mm
SW1   47.00   6.00    0  top     SW-4P_5x5mm
BT1   40.00  18.00    0  bottom  BAT-1220_13x13mm
BZ1   10.50  24.00    0  bottom  BUZZER_8.5x8.5mm
TP1    3.00   3.00    0  top     PAD
TP2    3.00   6.20    0  top     PAD
TP3    3.00  30.40    0  top     PAD
