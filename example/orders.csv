email,name,order,item,status,note
ann@example.com,Ann Müller,1001,Fountain pen,shipped,engraved
bob@example.com,Bob Stone,1002,Blue ink,shipped,
ann@example.com,Ann Müller,1003,Notebook,late,
cy@example.com,,1004,Stapler,shipped,
dee@example.com,Dee Park,1005,Desk lamp,shipped,
