CUT LIST: 2 sheets + 1 leftover, 7 offcuts, 5% waste
Sizes are length × width in inches. One that starts with ~ is rounded.
The blade is 1/8 wide, and runs just beyond each measure.
In the drawings the grain runs left to right, * is a pin and # is scrap.

PARTS
   Part    Size             Qty  Grain
A  Side    34 1/2 × 23 1/4  4    along length
B  Door    24 × 14 3/4      4    along length
C  Bottom  28 1/2 × 23 1/4  2    either way
D  Shelf   28 1/4 × 20      2    either way
E  Drawer  29 3/4 × 6       2    along length
F  Rail    28 1/2 × 4       6    either way

SHEET 1 OF 3
 Maple ply #1, 96 × 48_______________________________________________________
|                          |                           |                 |###
|                          |                           |                 |###
|                          |                           |                 |###
|         *A2 Side         |          A4 Side          |                 |###
|     34 1/2 × 23 1/4      |      34 1/2 × 23 1/4      |    C1 Bottom    |###
|                          |                           | 28 1/2 × 23 1/4 |###
|                          |                           |     turned      |###
|                          |                           |                 |###
|__________________________|___________________________|                 |###
|                          |                      |....|                 |###
|                          |                      |....|_________________|###
|                          |                      |o...|                  |##
|                          |                      |f...|                  |##
|         A3 Side          |      C2 Bottom       |f...|     B1 Door      |##
|     34 1/2 × 23 1/4      |   28 1/2 × 23 1/4    |c...|   24 × 14 3/4    |##
|                          |                      |u...|                  |##
|                          |                      |t...|__________________|##
|                          |                      |....|.......offcut.......|
|__________________________|______________________|____|____________________|

    Cut       Piece            Which            At                    Frees
1   Crosscut  96 × 48          whole sheet      34 1/2 from the left
2   Crosscut  61 3/8 × 48      right of cut 1   34 1/2 from the left
3   Rip       34 1/2 × 48      left of cut 1    23 1/4 from the top   A2
4   Rip       34 1/2 × 24 5/8  bottom of cut 3  23 1/4 from the top   A3
5   Rip       34 1/2 × 48      left of cut 2    23 1/4 from the top   A4
6   Crosscut  34 1/2 × 24 5/8  bottom of cut 5  28 1/2 from the left  offcut
7   Rip       28 1/2 × 24 5/8  left of cut 6    23 1/4 from the top   C2
8   Rip       26 3/4 × 48      right of cut 2   28 1/2 from the top
9   Rip       26 3/4 × 19 3/8  bottom of cut 8  14 3/4 from the top   offcut
10  Crosscut  26 3/4 × 28 1/2  top of cut 8     23 1/4 from the left  C1
11  Crosscut  26 3/4 × 14 3/4  top of cut 9     24 from the left      B1

SHEET 2 OF 3
 Maple ply #2, 96 × 48_______________________________________________________
|                     |                   |      E1 Drawer       |  |   |  |#
|                     |                   |______________________|  |   |  |#
|                     |      B2 Door      |      E2 Drawer       |  |   |  |#
|      D1 Shelf       |    24 × 14 3/4    |      29 3/4 × 6      |  |   |  |#
|     28 1/4 × 20     |                   |______________________|  |   |  |#
|                     |___________________|......................|F1|F2 |F3|#
|                     |                   |......................|  |   |  |#
|_____________________|                   |........offcut........|  |   |  |#
|                     |      B3 Door      |...29 3/4 × 16 1/4....|  |   |  |#
|                     |    24 × 14 3/4    |......................|  |   |  |#
|                     |                   |______________________|__|___|__|#
|      D2 Shelf       |___________________|       F4 Rail       |...........|
|     28 1/4 × 20     |                   |_____________________|...........|
|                     |                   |       F5 Rail       |..offcut...|
|                     |      B4 Door      |_____________________|...........|
|_____________________|    24 × 14 3/4    |_______F6 Rail_______|___________|
|.......offcut........|                   |.............offcut..............|
|...28 1/4 × 7 3/4....|___________________|...........43 1/2 × 7............|
|_____________________|####################_________________________________|

    Cut       Piece            Which             At                    Frees
1   Crosscut  96 × 48          whole sheet       28 1/4 from the left
2   Crosscut  67 5/8 × 48      right of cut 1    24 from the left
3   Rip       28 1/4 × 48      left of cut 1     20 from the top       D1
4   Rip       28 1/4 × 27 7/8  bottom of cut 3   20 from the top       D2, offcut
5   Rip       24 × 48          left of cut 2     14 3/4 from the top   B2
6   Rip       24 × 33 1/8      bottom of cut 5   14 3/4 from the top   B3
7   Rip       24 × 18 1/4      bottom of cut 6   14 3/4 from the top   B4
8   Rip       43 1/2 × 48      right of cut 2    28 1/2 from the top
9   Rip       43 1/2 × 19 3/8  bottom of cut 8   12 1/4 from the top   offcut
10  Crosscut  43 1/2 × 28 1/2  top of cut 8      29 3/4 from the left
11  Crosscut  13 5/8 × 28 1/2  right of cut 10   4 from the left       F1
12  Crosscut  9 1/2 × 28 1/2   right of cut 11   4 from the left       F2
13  Crosscut  5 3/8 × 28 1/2   right of cut 12   4 from the left       F3
14  Rip       29 3/4 × 28 1/2  left of cut 10    6 from the top        E1
15  Rip       29 3/4 × 22 3/8  bottom of cut 14  6 from the top        E2, offcut
16  Crosscut  43 1/2 × 12 1/4  top of cut 9      28 1/2 from the left  offcut
17  Rip       28 1/2 × 12 1/4  left of cut 16    4 from the top        F4
18  Rip       28 1/2 × 8 1/8   bottom of cut 17  4 from the top        F5, F6

SHEET 3 OF 3
 Leftover #1, 40 × 26____________
|                          |....|
|                          |....|
|                          |o...|
|         A1 Side          |f...|
|     34 1/2 × 23 1/4      |f...|
|                          |c...|
|                          |u...|
|                          |t...|
|__________________________|....|
|###########################____|

   Cut       Piece        Which          At                    Frees
1  Crosscut  40 × 26      whole sheet    34 1/2 from the left  offcut
2  Rip       34 1/2 × 26  left of cut 1  23 1/4 from the top   A1

STOCK LEFT, with the grain along each length
Stock             Size             Qty  Kind
Maple ply         96 × 48          2    sheet
Maple ply offcut  5 7/8 × 24 5/8   1    leftover
Maple ply offcut  26 3/4 × 4 1/2   1    leftover
Maple ply offcut  29 3/4 × 16 1/4  1    leftover
Maple ply offcut  43 1/2 × 7       1    leftover
Maple ply offcut  28 1/4 × 7 3/4   1    leftover
Maple ply offcut  14 7/8 × 12 1/4  1    leftover
Leftover offcut   5 3/8 × 26       1    leftover
