project,person,role
coral,gus,lead
coral,bob,member
coral,cy,member
