#!/bin/sh
# Runs the built program, $PROGRAM, on 100,000 messages, and then on very long single ones.
set -eu

repeat() {
  awk -v count="$1" -v text="$2" 'BEGIN { for (i = 0; i < count; i++) printf "%s", text }'
}

repeat 100000 '망원동 1000/65 관5(수도 포함) 7평 3/5층 3/15 입주\n' > many
"$PROGRAM" --rate 5 many > out
test "$(grep -c '환산 월비용: 741,667원 ' out)" = 100000

tr '\n' '\r' < many | "$PROGRAM" --rate 5 | cmp - out

"$PROGRAM" --rate 5 --paragraphs many > out
test "$(grep -c '환산 월비용: 741,667원 ' out)" = 1

for text in 9 천 1억/ 1000/65/; do
  { printf '보증금 '; repeat 100000 "$text"; echo 3층 월세 65; } | "$PROGRAM" --rate 5 > out
  grep -q '월세 650,000원' out
done

# Each of these takes under a second, and minutes if the time grows as the square of the length.
for text in '3/15 입주 ' '입주 3/15 ' '1원/' '관리비 포함 ' '수도,' '주차 1대 월 3 ' '약 ' '1억 ' \
  '101호 500/40 ' '500/40 (전세 2억 가능) 또는 1000/65 ' '월세 5 할인 ' '관5 별도(수도 ' \
  '관5 포함 ' '관리비 약 ' '관별 수도 ' '1000에 5 차감 ' '1억일 ' '월세 문의 '; do
  { repeat 100000 "$text"; echo 3층 월세 65; } | timeout 30 "$PROGRAM" --rate 5 > out
  grep -q '월세 650,000원' out
done

shortlist() {
  timeout 60 "$PROGRAM" --rate 6 --rank --max-cost 70 --max-deposit 3000 --min-area 7평 "$@"
}

# Each message is a won cheaper than the one before, so the shortlist turns them around.
awk 'BEGIN { for (i = 99999; i >= 0; i--) printf "망원동 1000/%d원 관5 7평\n", 510001 + i }' > many
shortlist many > out
test "$(head -n 1 out)" = '1위 (100000행): 610,001원'
grep -qx '90000위 (10001행): 700,000원' out
test "$(tail -n 1 out)" = '전체 100000건: 적합 90000, 확인 필요 0, 제외 10000'

shortlist --paragraphs many > out
test "$(head -n 1 out)" = '1위 (1행, 조건 100000): 610,001원'

# Quotes add a line for each offer, whether that's in many messages or in one, and nothing else.
for mode in '' --paragraphs --rank '--rank --paragraphs'; do
  timeout 60 "$PROGRAM" --rate 6 $mode --at-deposit 2000 many > quoted
  test "$(grep -c '^  조정 조건.*: 보증금 20,000,000원, 월세 ' quoted)" = 100000
  "$PROGRAM" --rate 6 $mode many > out
  grep -v '^  조정 조건' quoted | cmp - out
done
