# Reviews

Bugs 1, 2, 3, 5, 8 and 9 have since been fixed, and so have the first two cases under "A part number
may not be its line's". The rest are open.

## 2027-01-09, of 745dc34

I tried some 100 small lists and layouts: odd values and notes, English and Chinese headings, and
one table pasted under another. In Chromium I tried the order's fields at their limits, typed
quantities, decisions and changes followed by a revised list, full storage, a saved file that's cut
short, and replacing a board and opening it again. A board of 5,000 positions went from pasting to
its order in 10 s, and in 13 s with 15,000 decisions. I found no panic, no lost work, and nothing
wrong in the order's sums or in typed quantities.

### Bugs, worst first

**Each time the files were final, and nothing was left to settle.** I saw each bug in Chromium, in
the downloaded files, and ran some of its other wordings only through the rules. The variants are
Basic and Pro, with 100 boards of each and the usual spares. The positions are `Ref,X,Y` with each
label once, unless others are given.

**1. A value in a note loses whatever is before its comma or its leading point.**

    Ref|Value|Package|Note
    C1|10n|0402|2,200pF on pro
    C2|10n|0402|.1uF on pro
    R1|10k|0402|4,7k on pro

- Right: Pro has 2.2 nF, 100 nF and 4.7 kΩ, or else conflicts. SPEC.md writes `4,700` itself,
  README.md says that the comma is part of the number, and all three are read so in the Value column.
- Seen: Pro's machine file and the order have **200 pF, 1 µF and 7 kΩ**. Likewise
  `use 4,700Ω on pro` gives 700 Ω, and `1,000pF on pro` gives 0 F.

**2. A note that names labels is followed only in part, if another word stands beside one.** The
list is `Ref|Value|Package|Note` with the row `R1-R4|10k|0402|` and one of these notes.

| Note | Basic should lack | Basic lacks |
|-|-|-|
| `I2C pull-ups R3, R4: pro only` | R3, R4 | R4 |
| `Basic: omit R2, R3 (LED driver)` | R2, R3 | R2 |
| `Basic: omit R2, R3 and C5` | R2, R3 | R2 |
| `上拉電阻 R3、R4 Basic 不上件` | R3, R4 | R4 |
| `omit on basic, but keep R3` | R1, R2, R4 | all four |
| `Basic 不上件，R3 保留` | R1, R2, R4 | all four |

- Right: the middle column, or a conflict. README.md says that a note about fitting that isn't fully
  understood is a conflict in every variant.
- Seen: the last column. R3 is fitted against its note, or is left off against it.

**3. Once an unclear row is settled, a variant note that's added to it later is ignored.** Paste
`Ref|Value|Package|Note` with `C1|10uF|1206|NP`, for a non-polar capacitor, and press
**Fit 10 µF · 1206** in Compare. Then revise the note to `NP; omit on basic; 22uF on pro`.

- Right: C1 is a conflict again, or is empty on Basic and 22 µF on Pro. The answer was about NP, and
  nobody was asked about the new instructions.
- Seen: Compare still shows it as settled, and both machine files have **10 µF**.
- It's the same with `NC` on SW1 revised to `NC; omit on basic`, and with a row that has a cell too
  many, such as `R1,10k,0402,pull-up, near U1` revised to `R1,10k,0402,omit on basic, near U1`.
- A change by hand is carried over too. Change C1 to `10uF 25V` in 1206 instead of settling it, and
  revise the note to `NP; omit on basic`. Basic still fits it, though README.md says that no change
  is carried over unseen.

**4. A column of ticks for a variant that isn't being built leaves parts off every variant.**

    Ref,Value,Package,DNP (Lite)
    R1,10k,0402,Y
    R2,10k,0402,

- Right: R1 is fitted on Basic and Pro, or the column is reported, as one headed `Lite` or
  `DNP (Basic)` is. README.md says that a column of ticks is headed with just a variant's name,
  `Fitted` or `DNP`.
- Seen: R1 is **empty on both**, and isn't ordered. `Fitted (Lite)` and `不上件(簡易版)` do the same.

**5. Different parts merge when the part number's cell says that there's none, with 無 or a long
dash.**

    位號,規格,封裝,料號,備註
    D1,LED,0603,無,紅
    D2,LED,0603,無,綠

- Right: a line for the red LED and one for the green, as there are with `N/A` in that cell. SPEC.md
  merges values only when ratings agree.
- Seen: **one line for both, with no color** and the part number 無. It's the same with `—` under
  `MPN`, and `Red` and `Green` as descriptions. Two 1uF capacitors with 無, noted `耐壓50V` and
  `耐壓6.3V`, merge with no voltage.

**6. Different ratings merge when their units are in the headings.**

    Ref,Value,Package,Voltage (V),Tolerance (%)
    C1,10uF,1206,10,20
    C2,10uF,1206,20,10

- Right: two lines, for 10 V 20% and 20 V 10%, or a report. SPEC.md merges values only when ratings
  agree.
- Seen: **one line**, rated `10, 20`, and one name for both in the machine files.

**7. A second table of positions is read in the first one's unit.** The list is
`Ref,Value,Package` with `R1-R2,10k,0402`, and the positions are two files in KiCad's style.

    ## Unit = mm
    # Ref PosX PosY Rot Side
    R1 10 10 0 top
    ## End
    ## Unit = inches
    # Ref PosX PosY Rot Side
    R2 1.0 0.5 0 bottom
    ## End

- Right: R2 is at 25.40, 12.70, or the line is reported. README.md says that a machine file has the
  place that the table gave, in the unit on a line above it.
- Seen: R2 is at **1.00, 0.50**.

### For the owner to decide

These may be deliberate, and README.md names most of them. I ran each through the rules. Each gives
final files with no conflict, and could get a wrong board built or a wrong part bought.

- **Words for "not fitted" that aren't known.** A part is fitted with the note `depopulated`, `未貼`,
  `N.I.` or `同上` (as above), and with `Y` in a DNP column of the layout. So it is with `0` in an
  unused column whose other cell is `2`.
- **A variant that isn't named in Paste.** `DNP, lite` leaves the part off Basic and Pro. `Lite` in
  a column headed `Variant` fits it on both.
- **NC as "normally closed".** SW1 with `NO on basic; NC on pro` is empty on both. So is a thermal
  cutout F1 whose value is `KSD9700 75C NC`.
- **Ratings that don't keep parts apart.** A 1M resistor noted `rated 500V` merges with a plain one.
  So do LEDs noted `pink` and `purple`, capacitors described as `CAP TANT` and `CAP CER`, and parts
  that differ only in a column headed `Working V` or `Order code`.
- **A note's rating may be taken for the circuit's, or the reverse.** `100n 50V` with
  `Pro: 10uF, 6.3V` orders 10 µF at 50 V. A fuse noted `5V rail` is ordered as a 5 V fuse.
- **Disagreements that aren't looked for.** U1 is fitted as NE555 where the layout says LM358. R1 is
  fitted as 10k in 0402 though its description is `RES 22k 1% 0603`, or its note is `now 22k`.
- **Labels with letters that aren't known,** such as RS1 or CB1, aren't resistors or capacitors.
  `4k7` and `4.7k` get two lines, with 2 spares each instead of the 50 for passives, and a layout
  that says 22k isn't compared with the list's 10k.
- **Values that may mean something else.** A resistor's `103` is 103 Ω, though it's the code for
  10 kΩ. The note `2.4G on pro` orders a 2.4 GΩ resistor.
- **Sides and rotations.** A table with no column for the side is on top, even if it's titled `BOT`,
  or is a second table under `# Bottom`. Paste says so, but Compare doesn't. A column `Theta` that
  holds 45 leaves the machine file's rotation blank.
- **A file in GBK** is opened as Big5 with no warning. Its note `不上件` becomes `祥奻璃`, and the part
  is fitted.

## 2027-01-09, of 2a363c1

The code is the same as in the review above, so I looked elsewhere. I tried some 70 small boards:
ordinary prose that resembles a note or a value, lists of variants, lines above the headings, broken
quotes, files that are cut short, and the page's own three files pasted back in. I also tried the
form for changes, settling three variants one by one, renaming and removing them, Save and Open, two
tabs, undo, and typing with a Chinese input method. With 3,000 positions and four variants, a key in
the list took about 0.2 s (one run). I found no panic, and no saved work was lost.

### Bugs, worst first

**Each time the files were final.** I saw every case in Chromium, in the downloaded files. Unless
others are given, the variants are Basic and Pro, with 100 boards of each and the usual spares, the
list's headings are `Ref|Value|Package|Note`, and the positions are `Ref,X,Y` with each label once.
The numbers go on from the review above.

**8. A note that lists a part's pins leaves the part off every variant.**

    J1|Header 1x5|2.54mm|VCC, TX, RX, NC, GND
    U1|DHT22|SIP-4|腳位：VDD、DATA、NC、GND
    R1|10k|0402|

- Right: J1 and U1 are fitted, or are conflicts, as J1 is with those words in a description. NC is a
  pin that isn't connected, and SPEC.md allows an empty position only if that's deliberate.
- Seen: **J1 and U1 are in neither machine file, and aren't ordered.**

**9. A note that lists variants is followed for the first one only.** The variants are Model 1 to
Model 4, in the style that **Add a variant** names them.

| Note on `R1`, a 10k in 0402 | Right | Seen |
|-|-|-|
| `omit on model 2, 3 and 4` | only Model 1 has R1 | Models 3 and 4 have it too |
| `only on model 2, 3 and 4` | Models 2, 3 and 4 have R1 | only Model 2 has it |
| `22k on model 2, 3 and 4` | 22 kΩ on Models 2, 3 and 4 | 10 kΩ on Models 3 and 4 |

A conflict would be right too, and `omit on model 2, 3, 4` is one. README.md says that a note about
fitting that isn't fully understood is a conflict in every variant.

**10. A piece of a Value cell is taken for the whole value.**

| Label and Value cell | Right | Seen in the order |
|-|-|-|
| R1, `4.7 K歐` | 4.7 kΩ | **4.7 Ω**, rated `K歐` |
| R2, `10 milliohm` or `10 毫歐` | 10 mΩ | **10 Ω**, rated `MILLIOHM` or `毫歐` |
| R3, `See note 3` | a conflict | **3 Ω**, rated `NOTE, SEE` |
| C1, `2 200 pF` | 2.2 nF | **200 pF**, rated `2` |

A conflict would be right for each, since none of the cells says that value. `10 K-ohm` is 10 Ω too.
With the value `TBD` and the description `Gain resistor, channel 2`, R1 is fitted as **2 Ω**, though
nobody has chosen its value.

**11. A dielectric in a note is lost if it touches a full stop or Chinese text, so parts merge.**

    C1|1nF|0402|
    C2|1nF|0402|must be C0G.
    C3|1nF|0402|須用C0G

- Right: C2 and C3 are conflicts, as they are with `must be C0G`. README.md says that such a rating
  is found "even if it touches Chinese text or punctuation".
- Seen: **one line for C1–C3, with no dielectric.** Two 1uF capacitors that are described as
  `材質X7R` and `材質Y5V` merge too.

**12. A variant note above the headings is ignored.** The list is:

    Omit R2 on Basic
    Ref|Value|Package
    R1-R2|10k|0402

- Right: R2 is empty on Basic, or the line is reported, as a line above the positions is if it may
  matter. README.md doesn't say that these lines are passed over.
- Seen: **Basic has R2**, and Notes says that "the variants are all alike". It's the same with
  `註：R2 在 Basic 不上件`.

**13. "No." for "number" reverses a note.** The row is `R1|10k|0402|For Pro model No. AM-200`.

- Right: Pro has R1, or it's a conflict, as it is with `For Pro model AM-200`.
- Seen: **R1 is empty on Pro**, and fitted on Basic.

**14. The form for changes makes another part of one that wasn't edited.**

    Ref|Value|Package|Description|Note
    D1|LED|0603|Red indicator|
    D2|LED|0603|Red indicator|pro only

Pick D2 on Pro, press **Change**, tick Basic too, and press **Make the change**.

- Right: one line with 400 placements, and one reel of 4,000. README.md says that the form holds the
  present part.
- Seen: **two lines and two reels**, rated `RED INDICATOR` and `INDICATOR, RED`, and two names for
  the one LED in each machine file.
- An agreed quantity lapses that way too. Type 500 for an NE555 that's described as
  `Precision timer`, press **Change** on its line, and give only a reason. The order then has 202.

**15. A part number beside the value stays when a note changes the value.** The row is
`R1|10k 1% (RC0402FR-0710KL)|0402|22k on pro`.

- Right: Pro's 22 kΩ has no part number, or it's a conflict. README.md says that such a note drops
  the part number.
- Seen: the order's line for **22 kΩ has RC0402FR-0710KL, the 10 kΩ part**, among its ratings. So
  does Pro's machine file.

**16. A fraction of a watt becomes whole watts if it touches the word before it.** A resistor's
value is `10K 功率1/4W`, `10K ±1%1/4W` or `10K 1%-1/16W`.

- Right: 250 mW, 1% and 250 mW, and 1% and 62.5 mW, or else conflicts. `10K 1/4W` is read rightly.
- Seen: they're ordered as `4 W, 功率1`, as **`1.1%, 4 W`** and as `16 W, 1%-1`.

**17. A line above the positions gives their unit, but another is used.** The table is `Ref,X,Y`
with `R1,1000,500`.

- Right: R1 is at 25.40, 12.70, or the line is reported, as `Units: 0.001 inch` is.
- Seen: under `Units: 1/1000 inch`, it's at **25400.00, 12700.00**. Under the two lines
  `Thickness unit: mm` and `Coordinate unit: mil`, it's at **1000.00, 500.00**.
- Under `## Unit = mm, Angle = rad`, a rotation of 1.5708 goes to the machine as 1.57 and not 90.

**18. A three-pin part passes on a six-pin footprint.** Q1 is a BSS138 in `SOT-23`, and the layout's
footprint is `SOT23_6`.

- Right: a conflict, as there is with `SOT23-6`.
- Seen: it's **fitted**.

### For the owner to decide

These may be deliberate, or follow from a rule in README.md. I saw each in Chromium, with final
files.

- **One tick can empty a board.** A column `Basic` has `N` for R1 and is otherwise blank. Change
  that to `Y` to fit R1, and every other part is left off Basic.
- **Boards or spares that are refused may go unremarked.** Type `5k` boards, or `2.5` or `5%` for
  the spares, and press **Download order**. The field goes back, and the file has the old number.
  Tab is silent too. Only Enter gives a message, "This isn't valid."
- **A file with one bad character** is opened as Windows-1252 with no warning. Cut the last byte
  from a list in UTF-8 or Big5 that ends in Chinese and has English headings, and a part that's
  noted `不上件` is fitted.
- **A part number may not be its line's.** Change a capacitor's rating by hand from 16 V to 50 V,
  and it keeps the 16 V part's number. Rows of 10k and 22k with one number are both ordered under
  it. A column `Alt Part Number` is joined to the number, which gives the part a second line.
- **A unit in the reel's heading isn't read.** `10` under `SPQ (K)` orders 25 reels of 10, and `7`
  under `Reel size (inch)` orders 36 reels of 7.
- **`Y` under `Fitted` loses** to the note `DNP` or the value `22k/NC`, with no conflict.
- **A comma in a list that's split by commas.** Under `Ref, Value, Package, Note`, the row
  `R1, 4,700, 0402` orders 4 Ω in the package 700, if the layout has no footprints.
- **Cells that aren't a part are ordered as one.** An IC with the value `TBD` is ordered as its
  description, `OP AMP`. `同上` is a diode's name, `〃` a package, and a capacitor's `101F`, the code
  for 100 pF at 1%, is 101 farads.
- **Only the first of `Package` and `Size` is used.** With `SMD` under the first, capacitors in 0805
  and 1206 merge, if the layout has no footprints.
- **Undo ends with the stage.** Paste over the list by mistake, look at Labels and come back, and
  Ctrl+Z no longer brings the list back.
