# The built-in glossary. An office's file has the same form, and its entries replace these.
# A shorthand that ends in # only counts before an amount.

보# = 보증금
보증# = 보증금
보/월 = 보증금/월세
무보 = 보증금 0원
무보증 = 보증금 0원
무보증금 = 보증금 0원
반전# = 반전세
권# = 권리금
융# = 융자

관# = 관리비
관비 = 관리비
관포 = 관리비 포함
관 포함 = 관리비 포함
관별 = 관리비 별도
관 별도 = 관리비 별도
관무 = 관리비 없음
관 없음 = 관리비 없음

풀옵 = 풀옵션
엘베 = 엘리베이터
역세 = 역세권
오피 = 오피스텔
즉입 = 즉시 입주
