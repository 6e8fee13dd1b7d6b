# Ann earns the standing to review.
mapped A1 by Ann
mapped B1 by Ann
approved A1 by Sue
approved B1 by Sue

# The town center is split. Ann mapped it whole, so she can't approve a quarter.
mapped B2 by Ann
split B2
mapped B2.nw by Bo
approved B2.nw by Ann
approved B2.nw by Sue

# Rex is overturned twice, which reopens his other approval.
mapped C1 by Bo
mapped D1 by Chen
mapped C2 by Chen
approved C1 by Rex
approved D1 by Rex
approved C2 by Rex
rejected C1 by Sue
rejected D1 by Ann
approved B2.ne by Rex

# After an aftershock, there are new pictures of the west.
imagery A1:A3 taken 2023-02-21T09:00:00Z
