„¤Î·%ÖbFoffsetGdensity¡‡«µµ†ã\nIª¯¹%‚$ôa ¡