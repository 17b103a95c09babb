# A kitchen riser and a bath riser, which meet only in the basement. Apartment 2's kitchen valve is
# stuck, but its bath can still be shut off alone.
building Maple House

floor -1 Basement
  supply Street
  valve Main VK VB VL
  junction HK HB
  apartment Laundry

floor 1
  junction K1 B1
  valve VK1 VB1
  apartment 1
  feeds 1 kitchen bath

floor 2
  junction K2 B2
  valve VK2 VB2
  apartment 2
  feeds 2 kitchen bath

floor 3
  junction K3 B3
  valve VK3 VB3 VS
  apartment 3 Studio
  feeds 3 kitchen bath

# The header, and the risers
pipe Street Main HK HB VL Laundry
pipe HK VK K1 K2 K3
pipe HB VB B1 B2 B3

# The branches
pipe K1 VK1 1:kitchen
pipe K2 VK2 2:kitchen
pipe Studio VS K3 VK3 3:kitchen
pipe B1 VB1 1:bath
pipe B2 VB2 2:bath
pipe B3 VB3 3:bath

stuck VK2
