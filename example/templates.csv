kind,template
,"{name:아/야}, 오늘도 와 줘서 고마워!"
,{name:이랑/랑} 함께라서 행복했어!
gift,{name:이/가} 보내 준 선물 잘 받았어!
member,오늘의 새 멤버는 {name:으로/로} 결정!
