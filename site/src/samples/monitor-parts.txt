Ref       | Qty | Value         | Package  | Note
R1-R8     | 8   | 1k 5%         | 0402     | omit R5-R8 on basic
LED1~LED8 | 8   | Green         | 0603     | Basic: DNP LED5-LED8
R9, R10   | 2   | 5K1/1%        | R0402    |
R11,12    | 2   | 4k7 1%        | 402      | I2C pull-ups
R13       | 1   | 4,700 ohm ±1% | 0402     |
R14-R15   | 2   | 10k 1%        | 0402     |
R15       | 1   | 100k 1%       | 0402     |
R16       | 1   | 10k 5%        | 0402     | 47k on outdoor
R17       | 1   | 22R 1W        | 2512     | outdoor only
R19       | 1   | 0R/NC         | 0402     |
C1 C2     | 2   | 10uF 16V X5R  | 0805     |
C3-C6, C9 | 5   | 100n 16V X7R  | 0402     |
C7-8      | 2   | 12p NP0 50V   | 0402     |
C10       | 1   | 10u/16V/X5R   | C0805    | omit on basic model
C11       | 1   | 0.1uF X7R 16V | 0402     | omit on basic model
C12       | 1   | 1u 10V X5R    | 0603     |
C13       | 1   | 100nF 50V X7R | 0402     | pro only
L1        | 1   | 2u2 1A        | 0805     |
Y1        | 1   | 32.768kHz     | 3215     |
F1        | 1   | PTC 500mA     | 1206     |
D1        | 1   | USBLC6-2SC6   | SOT23-6  |
D2        | 1   | B5819W        | SOD123   |
Q1        | 1   | AO3400A       | SOT-23   | outdoor only
U1        | 1   | STM32L432KC   | QFN32    |
U2        | 1   | AP2112K-3.3   | SOT23-5  |
U3        | 1   | SHT40         | DFN-4    |
U4        | 1   | SCD41         | LGA-20   | omit on basic model
U5        | 1   | W25Q32JV      | SOIC-8   | pro only
J1        | 1   | USB4105       | USB-C    |
J2        | 1   | Header 1x4    | 2.54mm   |
SW1       | 1   | TS-1187A      | SW-4P    |
BT1       | 1   | CR1220 holder | BAT-1220 | not on basic
BZ1       | 1   | MLT-8530      | BUZZER   | omit on lite
TP1-TP3   | 3   | Test pad      | PAD      | DNP
