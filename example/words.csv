written,reading
angel,엔젤
dark,다크
luna,루나
moon,문
2NE1,투애니원
ㅋㅋ,크크
