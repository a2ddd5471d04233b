aaaaaa......##..............bbbbbbb
aaAaaa......##..............bbbbbbb
aaaaaa......##......####....bbbbBbb
aaaaaa.......w......####....bbbbbbb
......##....##..............bbbbbbb
......##....##.....................
