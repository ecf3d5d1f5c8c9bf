CUT LIST: 1 sheet + 1 leftover, 3 offcuts, 7% waste
Sizes are length × width in inches. One that starts with ~ is rounded.
The blade is 1/8 wide, and runs just beyond each measure.
In the drawings the grain runs left to right, * is a pin and # is scrap.
Buy 1 sheet of 3/4 maple, 96 × 48

NOT PLACED
Top (B2): no room left: repack or add stock

PARTS
   Part  Size     Qty  Grain         Material
A  Side  30 × 20  2    along length  3/4 maple
B  Top   96 × 24  2    along length  3/4 maple

SHEET 1 OF 2
 Ply #1, 96 × 48, 3/4 maple__________________________________________________
|                       |...................................................|
|                       |...................................................|
|                       |...................................................|
|        A2 Side        |......................offcut.......................|
|        30 × 20        |....................65 7/8 × 20....................|
|                       |...................................................|
|                       |...................................................|
|_______________________|___________________________________________________|
|                                                                           |
|                                                                           |
|                                                                           |
|                                                                           |
|                                  B1 Top                                   |
|                                  96 × 24                                  |
|                                                                           |
|                                                                           |
|                                                                           |
|___________________________________________________________________________|
|############################################################################

   Cut       Piece        Which            At                Frees
1  Rip       96 × 48      whole sheet      20 from the top
2  Rip       96 × 27 7/8  bottom of cut 1  24 from the top   B1
3  Crosscut  96 × 20      top of cut 1     30 from the left  A2, offcut

SHEET 2 OF 2
 Scrap #1, 40 × 26, 3/4 maple____
|                       |.......|
|                       |.......|
|                       |.......|
|       *A1 Side        |.......|
|        30 × 20        |offcut.|
|                       |.......|
|                       |.......|
|_______________________|.......|
|........offcut.........|.......|
|_______________________|_______|

   Cut       Piece    Which          At                Frees
1  Crosscut  40 × 26  whole sheet    30 from the left  offcut
2  Rip       30 × 26  left of cut 1  20 from the top   A1, offcut

STOCK LEFT, with the grain along each length
Stock         Size         Qty  Kind      Material
Ply offcut    65 7/8 × 20  1    leftover  3/4 maple
Scrap offcut  9 7/8 × 26   1    leftover  3/4 maple
Scrap offcut  30 × 5 7/8   1    leftover  3/4 maple
