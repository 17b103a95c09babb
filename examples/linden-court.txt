# Four risers off a basement header, a cross-connection on the third floor, and a roof tank that
# also feeds the far end.
building Linden Court

floor -1 Basement
  supply Street
  valve Main VA VB VC VD VL
  junction HA HB HC HD
  apartment Laundry

floor 0 Ground floor
  junction A0 B0 C0 D0
  valve V1 V2 V3 V4 V5
  apartment 1 2 3 4 5

floor 1
  junction A1 B1 C1 D1
  valve V11 V12 V13 V14 V15 V16
  apartment 11 12 13 14 15 16

floor 2
  junction A2 B2 C2 D2
  valve V21 V22 V23 V24 V25 V26 VB2
  apartment 21 22 23 24 25 26

floor 3
  junction A3 B3 C3 D3
  valve V31 V32 V33 V34 V35 V36 Cross
  apartment 31 32 33 34 35 36

floor 4 Attic
  supply Tank
  junction B4 Hall
  valve VT V41 V42 V43
  apartment 41 42 43

# The header, and the risers
pipe Street Main HA HB HC HD VL Laundry
pipe HA VA A0 A1 A2 A3
pipe HB VB B0 B1 B2 VB2 B3 B4
pipe HC VC C0 C1 C2 C3
pipe HD VD D0 D1 D2 D3
pipe A3 Cross B3
pipe Tank VT D3

# The branches
pipe 1 V1 A0 V2 2
pipe B0 V3 3
pipe C0 V4 4
pipe D0 V5 5
pipe 11 V11 A1 V12 12
pipe B1 V13 13
pipe 14 V14 C1 V15 15
pipe D1 V16 16
pipe 21 V21 A2 V22 22
pipe B2 V23 23
pipe 24 V24 C2 V25 25
pipe D2 V26 26
pipe 31 V31 A3 V32 32
pipe B3 V33 33
pipe 34 V34 C3 V35 35
pipe D3 V36 36
pipe B4 V41 41
pipe B4 Hall V42 42
pipe Hall V43 43

stuck V22 V33 V14 VC V26
