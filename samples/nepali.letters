# An illustrative Nepali letter table, after Bharati braille. Replace it with the house's own.

sign number 3456
sign after-number 56
sign inherent-vowel 1

vowel अ 1
vowel आ 345
vowel इ 24
vowel ई 35
vowel उ 136
vowel ऊ 1256
vowel ऋ 5-1235
vowel ए 15
vowel ऐ 34
vowel ओ 135
vowel औ 246

# Vowel signs and other marks
letter ा 345
letter ि 24
letter ी 35
letter ु 136
letter ू 1256
letter ृ 5-1235
letter े 15
letter ै 34
letter ो 135
letter ौ 246
letter ं 56
letter ः 6
letter ँ 3
letter ऽ 2
halant ् 4

# Vowels that are often typed in parts, written as they look
letter ाे 135
letter ाै 246
vowel अा 345
vowel अाे 135
vowel अाै 246
vowel एे 34

consonant क 13
consonant ख 46
consonant ग 1245
consonant घ 126
consonant ङ 346
consonant च 14
consonant छ 16
consonant ज 245
consonant झ 356
consonant ञ 25
consonant ट 23456
consonant ठ 2456
consonant ड 1246
consonant ढ 123456
consonant ण 3456
consonant त 2345
consonant थ 1456
consonant द 145
consonant ध 2346
consonant न 1345
consonant प 1234
consonant फ 235
consonant ब 12
consonant भ 45
consonant म 134
consonant य 13456
consonant र 1235
consonant ल 123
consonant व 1236
consonant श 146
consonant ष 12346
consonant स 234
consonant ह 125
consonant क्ष 12345
consonant ज्ञ 156

digit ० 245
digit १ 1
digit २ 12
digit ३ 14
digit ४ 145
digit ५ 15
digit ६ 124
digit ७ 1245
digit ८ 125
digit ९ 24
digit 0 245
digit 1 1
digit 2 12
digit 3 14
digit 4 145
digit 5 15
digit 6 124
digit 7 1245
digit 8 125
digit 9 24

punctuation । 256
punctuation ॥ 256-256
punctuation . 256
punctuation , 2
punctuation ; 23
punctuation : 25
punctuation ? 236
punctuation ! 235
punctuation - 36
punctuation — 36-36
punctuation ( 2356
punctuation ) 2356
punctuation “ 236
punctuation ” 356
punctuation ‘ 6-236
punctuation ’ 356-3
punctuation * 35-35

# The joiners only choose a conjunct's shape in print.
ignore U+200C
ignore U+200D
