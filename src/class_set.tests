import ./dealing { deal }

test "a line gives every piece that each wrong choice tips, highest first, with its own side" {
  expect marking_list(deal([:hard], 2, 1)) == """
    student 1, hard 1: take C; A tips q right, p right; B tips s left; D tips u left, t left; E tips q left, p left
    student 2, hard 2: take A; B tips v right, u right, t right; C tips v left; D tips x right, w right, r left, q left, p left; E tips r left, q left, p left

    """
}
