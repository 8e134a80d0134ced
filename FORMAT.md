# The recording format
A recording has these parts, in this order, with nothing between or after them.

| Part | What it holds |
|-|-|
| Signature | The four bytes `STEP`, and then the version, which is the byte 1 |
| Mat | The columns, the rows, a cell's side in millimeters, and the noise level |
| Frames | Each frame, and then the number 0 |
| Marks | A list of marks |
| Index | 0 if there's none, or else one more than the number of strikes, and then the strikes |
| Checksum | The CRC-32 (as in gzip) of all the bytes before it, in four bytes, highest first |

Everything between the signature and the checksum is an unsigned LEB128 number: seven bits to a
byte, lowest first, with the top bit set if another byte follows. A list is a count and then its items.

## The mat
The columns, the rows and the side are from 1 to 65,535. A pressure is from 0 to 65,535, and a cell
is pressed when its pressure is above the noise level. A cell's number is `row * columns + column`,
all counted from 0.

## Frames
A frame is its kind, its time and a list. A time is in milliseconds, and is below 2^32.

| Kind | Its list |
|-|-|
| 1, a full frame | Every cell's pressure, in order of their numbers |
| 2, changes | A cell's number and its new pressure, for each cell that changed. If one is listed twice, the last counts |

The first frame is full, and each frame is later than the one before. A pressure holds until a later
frame replaces it. The recording ends at its last frame, which may have no changes.

## Marks
A mark is a time, the left foot's column and row, the right foot's column and row, and a span. The
span is how far apart the centers of one foot's contacts can be, from 1 to 65,535 millimeters. The two
cells are on the mat and differ. Each mark is within the recording, and later than the one before.

## The index
A mat writes no index. Its strikes are in order of their starts, and each is these numbers:

1. The time of the first frame that has it.
2. One more than the time of the frame in which it has gone, or 0 if it lasts to the end.
3. Its foot: 0 for left, 1 for right and 2 for uncertain.
4. The column and the row of its center as it landed.
5. Its peak force.
