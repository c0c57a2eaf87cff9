„¤Î·%ÖbFoffsetGdensity¡‡«µµ†ãÒ
ªÁhÎš1‚$ôa( ¡