# The icon pack format
A pack holds icons that share one square grid. x runs right and y runs down, from the top left
corner. A coordinate is a whole number of cells from -32768 to 32767, so a point may lie outside
the icon. Every outline is closed by a straight line back to its start, and is filled.

    pack = "ICP1"  count(cells across)  count(icons)  icon*
    icon = count(bytes in the name)  name  instruction*  0x00

- A **count** is below 2^32. It's written seven bits to a byte, lowest first, with the top bit set
  in every byte but the last.
- A **number** n is written as the count 2n, or -2n - 1 if n is negative. So -64 to 63 take one
  byte, -8192 to 8191 take two, and the rest take three.
- A **name** has one or more ASCII letters, digits, `-`, `_` or `.`.
- The **cells across** are even, from 2 to 32766.

## Steps
An icon is a series of *steps*. A step is a move, which starts an outline, or a line, a quadratic
curve or a cubic curve. It has one, one, two or three points. Its *legs* are the differences from
the pen to its first point, and from each point to the next. The pen starts at (0, 0) in each icon,
and stays at each step's last point. The first step has to be a move.

## Drawing instructions: `0ffffccc`
The opcode is followed by the numbers of c + 1 steps (1 to 8), all in the form f.

| f | Opcode | Form | Numbers for each step |
|-|-|-|-|
| 1 | 0x08 | absolute move | x y |
| 2 | 0x10 | absolute line | x y |
| 3 | 0x18 | absolute quadratic | two points |
| 4 | 0x20 | absolute cubic | three points |

The old writer uses only the absolute forms, with one step to an opcode.
