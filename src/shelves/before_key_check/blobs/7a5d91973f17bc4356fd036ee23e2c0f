00000000: 41ee cd6d e101 0000 0000 0000 0037 7332  A..m.........7s2
00000010: 4acc ad6f cc                             J..o.
