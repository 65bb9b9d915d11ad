certificate,substitute
ABLE-DECK,DECK-OFFICER
