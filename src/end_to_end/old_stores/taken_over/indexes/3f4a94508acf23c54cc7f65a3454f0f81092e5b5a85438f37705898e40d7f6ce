„¤Î·%ÖbFoffsetGdensity¡‡«µµ†ãÛ7SÖ§/‚‚$ôa!@B