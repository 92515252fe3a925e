id,nickname,kind,reading
f01,민준♡,,
f02,★하늘★,,
f03,Luna,gift,
f04,민지7,gift,
f05,xXShadowXx,,
f06,별빛2000🩷,,
f07,Dark_Angel,member,
f08,♡♡♡,,
f09,Ke$ha,gift,케샤
f10,토끼ㅠㅠ,member,
