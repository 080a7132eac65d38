From build 4100 to build 4101: +100,086 bytes

Team             Old      New    Growth  Budget  Verdict
media         32,542  257,254  +224,712  50,000  OVER by 174,712
devtools     108,775  114,457    +5,682  10,000  ok
translation       72      107       +35   1,000  ok
security      53,264   53,264         0   5,000  ok
desktop      243,645  111,202  -132,443  20,000  ok
(overhead)       318    2,418    +2,100
Total        438,616  538,702  +100,086

Cause        Resources    Growth
added                5  +140,099
removed              2   -26,887
edited               3    +4,422
renamed              1         0
sharing              5   -19,648
taken over           2   +84,650
handed over          2   -84,650
unchanged           10         0
(overhead)                +2,100
Total                   +100,086

media: +224,712
  +120,016  added       media/captions/model.bin (120,000 bytes)
   +64,136  taken over  pdf/viewer.js (from desktop)
   +20,514  taken over  pdf/mono.woff (from desktop)
   +20,017  added       media/captions/sans.woff (60,000 bytes, shared by 3 features)
       +29  added       media/captions/title (13 bytes)

devtools: +5,682
  +5,688  edited  inspector/console.js (was 88,214 bytes; now 93,902 bytes)
      -6  edited  inspector/title (was 15 bytes; now 9 bytes)

translation: +35
  +23  added    locales/fr/cancel (7 bytes)
  +14  added    locales/fr/ok (2 bytes)
   -1  sharing  locales/de/ok (its share went from 15 to 14)
   -1  sharing  locales/en/ok (its share went from 15 to 14)

desktop: -132,443
  -64,136  handed over  pdf/viewer.js (to media)
  -26,516  removed      coupons/finder.js (26,500 bytes)
  -20,514  handed over  pdf/mono.woff (to media)
  -10,003  sharing      ui/tabs/sans.woff (its share went from 30,008 to 20,005, as its users went from 2 to 3 features)
  -10,002  sharing      ui/settings/sans.woff (its share went from 30,020 to 20,018, as its users went from 2 to 3 features)
   -1,260  edited       ui/tabs/strip.js (was 22,410 bytes; now 21,150 bytes)
     -371  removed      coupons/tag.svg (702 bytes, shared by 2 features)
     +359  sharing      ui/tabs/icons/pin.svg (its share went from 359 to 718, as its users went from 2 to 1 feature)
        0  renamed      ui/settings/icons/gear.svg (was ui/settings/icons/cog.svg)

(overhead): +2,100
     +36  padding
     +12  tables
  +2,052  unused payloads

Feature    Team           Share  Removing it saves
captions   media        140,062            120,081
inspector  devtools     114,457             93,981
pdf        media         84,650             64,164
passwords  security      53,264             53,292
settings   desktop       68,909             48,928
player     media         32,542             32,580
tabs       desktop       42,293             22,336
locales    translation      107                150
