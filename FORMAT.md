# The icon pack format
A pack holds icons that share one square grid. x runs right and y runs down, from the top left
corner. A coordinate is a whole number of cells from -32768 to 32767, so a point may lie outside
the icon. Every outline is closed by a straight line back to its start, and is filled.

    pack = "ICP1"  count(cells across)  count(icons)  icon*
    icon = count(bytes in the name)  name  instruction*  0x00

- A **count** is below 2^32. It's written seven bits to a byte, lowest first, with the top bit set
  in every byte but the last.
- A **number** n is written as the count 2n, or -2n - 1 if n is negative. So -64 to 63 take one
  byte, -8192 to 8191 take two, and the rest take three.
- A **name** has one or more ASCII letters, digits, `-`, `_` or `.`.
- The **cells across** are even, from 2 to 32766.

## Steps
An icon is a series of *steps*. A step is a move, which starts an outline, or a line, a quadratic
curve or a cubic curve. It has one, one, two or three points. Its *legs* are the differences from
the pen to its first point, and from each point to the next. The pen starts at (0, 0) in each icon,
and stays at each step's last point. The first step has to be a move.

## Drawing instructions: `0ffffccc`
The opcode is followed by the numbers of c + 1 steps (1 to 8), all in the form f.

| f | Opcode | Form | Numbers for each step |
|-|-|-|-|
| 1 | 0x08 | absolute move | x y |
| 2 | 0x10 | absolute line | x y |
| 3 | 0x18 | absolute quadratic | two points |
| 4 | 0x20 | absolute cubic | three points |
| 5 | 0x28 | relative move | its leg |
| 6 | 0x30 | relative line | its leg |
| 7 | 0x38 | relative quadratic | two legs |
| 8 | 0x40 | relative cubic | three legs |
| 9 | 0x48 | line across | its leg's x |
| 10 | 0x50 | line down | its leg's y |
| 11 | 0x58 | smooth quadratic | its last leg |
| 12 | 0x60 | smooth cubic | its last two legs |

A smooth curve's first leg is the same as the last leg of the step before it, whatever that was.

The old writer uses only the absolute forms, with one step to an opcode.

## Repeated and mirrored instructions: `1byxcccc dddddddd`
A *replay* draws c + 1 (1 to 16) of the icon's earlier steps again, from where the pen is now. It
starts with the step that's d + 1 (1 to 256) steps back.

- If b is 0, it goes on to later steps, which may be ones that it has just drawn.
- If b is 1, it goes on to earlier steps, and draws each from its end to its start: the legs are
  negated, and in the opposite order.
- If x is 1, each leg's x is then negated, which mirrors left and right. y does so for up and down.

So 0x80 repeats, 0xc0 retraces a shared edge, and 0xd0 draws the left half of a shape after its right.
