„¤Î·%ÖbFoffsetGdensity¡‡«µµ†ãN­($”¤)‚$ôa@B