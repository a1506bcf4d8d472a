import ./splitting { chars_with, check, split }

test "Chinese and Japanese need no spaces" {
  expect split("下雨了。“走吧！”好。") == "下雨了。|“走吧！”|好。"
  expect split("終了します。git を使います。") == "終了します。|git を使います。"
}

test "Greek, Georgian, Burmese and technical Japanese have sentences too" {
  check(each("Βρέχει σήμερα;|Μένουμε σπίτι.", "დღეს წვიმს.|სახლში ვრჩებით.", "မိုးရွာတယ်။|အိမ်မှာ နေမယ်။"))
  expect split("今日は雨です．家にいます．") == "今日は雨です．|家にいます．"
}

test "every stop in Unicode ends a sentence, except those that mostly do another job" {
  missed = chars_with("Sentence_Terminal").filter(stop => not split("One{stop} Two").contains("|"))

  // The Burmese comma, and the dots that stand between the parts of a name or a number.
  expect missed == ['၊', '․', '﹒', '．']
}

test "a semicolon or a wide period ends a sentence only in the script that uses it so" {
  check("It rains; We stay.|Take the angle α; Then go.")
  check("約翰．甘迺迪は３．５キロ歩いた。|Ｊ．Ｓ．バッハです。")
}

test "closing quotes and brackets stay with their sentence" {
  check(`"Stop!" he said.|"Why?"|(Nobody knew.)|Fine.¹|Go.`)
  check("„Halt!“, rief er.|„Warum?“|»Darum.«|»Gut.«")
  check("« Viens ! »|Il part.|« Non. »")
}
