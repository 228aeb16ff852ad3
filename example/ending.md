# The bridge

It opened that spring,[^1] and flooded twice.[^floods]

[^1]: The date is disputed.[^2]
[^2]: *Parish Records*, vol 3
