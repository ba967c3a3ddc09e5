# Reviews

## 2027-01-09, of 745dc34

I tried some 100 small lists and layouts: odd values and notes, English and Chinese headings, and
one table pasted under another. In Chromium I tried the order's fields at their limits, typed
quantities, decisions and changes followed by a revised list, full storage, a saved file that's cut
short, and replacing a board and opening it again. A board of 5,000 positions went from pasting to
its order in 10 s, and in 13 s with 15,000 decisions. I found no panic, no lost work, and nothing
wrong in the order's sums or in typed quantities.

### Bugs, worst first

**Each time the files were final, and nothing was left to settle.** I saw each bug in Chromium, in
the downloaded files, and ran some of its other wordings only through the rules. The variants are
Basic and Pro, with 100 boards of each and the usual spares. The positions are `Ref,X,Y` with each
label once, unless others are given.

**1. A value in a note loses whatever is before its comma or its leading point.**

    Ref|Value|Package|Note
    C1|10n|0402|2,200pF on pro
    C2|10n|0402|.1uF on pro
    R1|10k|0402|4,7k on pro

- Right: Pro has 2.2 nF, 100 nF and 4.7 kΩ, or else conflicts. SPEC.md writes `4,700` itself,
  README.md says that the comma is part of the number, and all three are read so in the Value column.
- Seen: Pro's machine file and the order have **200 pF, 1 µF and 7 kΩ**. Likewise
  `use 4,700Ω on pro` gives 700 Ω, and `1,000pF on pro` gives 0 F.

**2. A note that names labels is followed only in part, if another word stands beside one.** The
list is `Ref|Value|Package|Note` with the row `R1-R4|10k|0402|` and one of these notes.

| Note | Basic should lack | Basic lacks |
|-|-|-|
| `I2C pull-ups R3, R4: pro only` | R3, R4 | R4 |
| `Basic: omit R2, R3 (LED driver)` | R2, R3 | R2 |
| `Basic: omit R2, R3 and C5` | R2, R3 | R2 |
| `上拉電阻 R3、R4 Basic 不上件` | R3, R4 | R4 |
| `omit on basic, but keep R3` | R1, R2, R4 | all four |
| `Basic 不上件，R3 保留` | R1, R2, R4 | all four |

- Right: the middle column, or a conflict. README.md says that a note about fitting that isn't fully
  understood is a conflict in every variant.
- Seen: the last column. R3 is fitted against its note, or is left off against it.

**3. Once an unclear row is settled, a variant note that's added to it later is ignored.** Paste
`Ref|Value|Package|Note` with `C1|10uF|1206|NP`, for a non-polar capacitor, and press
**Fit 10 µF · 1206** in Compare. Then revise the note to `NP; omit on basic; 22uF on pro`.

- Right: C1 is a conflict again, or is empty on Basic and 22 µF on Pro. The answer was about NP, and
  nobody was asked about the new instructions.
- Seen: Compare still shows it as settled, and both machine files have **10 µF**.
- It's the same with `NC` on SW1 revised to `NC; omit on basic`, and with a row that has a cell too
  many, such as `R1,10k,0402,pull-up, near U1` revised to `R1,10k,0402,omit on basic, near U1`.
- A change by hand is carried over too. Change C1 to `10uF 25V` in 1206 instead of settling it, and
  revise the note to `NP; omit on basic`. Basic still fits it, though README.md says that no change
  is carried over unseen.

**4. A column of ticks for a variant that isn't being built leaves parts off every variant.**

    Ref,Value,Package,DNP (Lite)
    R1,10k,0402,Y
    R2,10k,0402,

- Right: R1 is fitted on Basic and Pro, or the column is reported, as one headed `Lite` or
  `DNP (Basic)` is. README.md says that a column of ticks is headed with just a variant's name,
  `Fitted` or `DNP`.
- Seen: R1 is **empty on both**, and isn't ordered. `Fitted (Lite)` and `不上件(簡易版)` do the same.

**5. Different parts merge when the part number's cell says that there's none, with 無 or a long
dash.**

    位號,規格,封裝,料號,備註
    D1,LED,0603,無,紅
    D2,LED,0603,無,綠

- Right: a line for the red LED and one for the green, as there are with `N/A` in that cell. SPEC.md
  merges values only when ratings agree.
- Seen: **one line for both, with no color** and the part number 無. It's the same with `—` under
  `MPN`, and `Red` and `Green` as descriptions. Two 1uF capacitors with 無, noted `耐壓50V` and
  `耐壓6.3V`, merge with no voltage.

**6. Different ratings merge when their units are in the headings.**

    Ref,Value,Package,Voltage (V),Tolerance (%)
    C1,10uF,1206,10,20
    C2,10uF,1206,20,10

- Right: two lines, for 10 V 20% and 20 V 10%, or a report. SPEC.md merges values only when ratings
  agree.
- Seen: **one line**, rated `10, 20`, and one name for both in the machine files.

**7. A second table of positions is read in the first one's unit.** The list is
`Ref,Value,Package` with `R1-R2,10k,0402`, and the positions are two files in KiCad's style.

    ## Unit = mm
    # Ref PosX PosY Rot Side
    R1 10 10 0 top
    ## End
    ## Unit = inches
    # Ref PosX PosY Rot Side
    R2 1.0 0.5 0 bottom
    ## End

- Right: R2 is at 25.40, 12.70, or the line is reported. README.md says that a machine file has the
  place that the table gave, in the unit on a line above it.
- Seen: R2 is at **1.00, 0.50**.

### For the owner to decide

These may be deliberate, and README.md names most of them. I ran each through the rules. Each gives
final files with no conflict, and could get a wrong board built or a wrong part bought.

- **Words for "not fitted" that aren't known.** A part is fitted with the note `depopulated`, `未貼`,
  `N.I.` or `同上` (as above), and with `Y` in a DNP column of the layout. So it is with `0` in an
  unused column whose other cell is `2`.
- **A variant that isn't named in Paste.** `DNP, lite` leaves the part off Basic and Pro. `Lite` in
  a column headed `Variant` fits it on both.
- **NC as "normally closed".** SW1 with `NO on basic; NC on pro` is empty on both. So is a thermal
  cutout F1 whose value is `KSD9700 75C NC`.
- **Ratings that don't keep parts apart.** A 1M resistor noted `rated 500V` merges with a plain one.
  So do LEDs noted `pink` and `purple`, capacitors described as `CAP TANT` and `CAP CER`, and parts
  that differ only in a column headed `Working V` or `Order code`.
- **A note's rating may be taken for the circuit's, or the reverse.** `100n 50V` with
  `Pro: 10uF, 6.3V` orders 10 µF at 50 V. A fuse noted `5V rail` is ordered as a 5 V fuse.
- **Disagreements that aren't looked for.** U1 is fitted as NE555 where the layout says LM358. R1 is
  fitted as 10k in 0402 though its description is `RES 22k 1% 0603`, or its note is `now 22k`.
- **Labels with letters that aren't known,** such as RS1 or CB1, aren't resistors or capacitors.
  `4k7` and `4.7k` get two lines, with 2 spares each instead of the 50 for passives, and a layout
  that says 22k isn't compared with the list's 10k.
- **Values that may mean something else.** A resistor's `103` is 103 Ω, though it's the code for
  10 kΩ. The note `2.4G on pro` orders a 2.4 GΩ resistor.
- **Sides and rotations.** A table with no column for the side is on top, even if it's titled `BOT`,
  or is a second table under `# Bottom`. Paste says so, but Compare doesn't. A column `Theta` that
  holds 45 leaves the machine file's rotation blank.
- **A file in GBK** is opened as Big5 with no warning. Its note `不上件` becomes `祥奻璃`, and the part
  is fitted.
