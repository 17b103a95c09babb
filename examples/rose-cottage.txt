building Rose Cottage       # The name is optional.

floor -1 Cellar             # A number, and then a name if it has one.
  supply Street             # Where water comes in: a main, a tank or a well.
  valve Main

floor 1
  junction Tee              # Where pipes meet.
  valve V1 V2               # Each word is a part, so a name has no spaces.
  apartment 1 2

pipe Street Main Tee V1 1   # A pipe from each part to the next.
pipe Tee V2 2
stuck V2                    # This valve can't be closed.
