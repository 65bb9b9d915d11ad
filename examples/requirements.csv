berth,certificate
LUZON-AB,BASIC-TRAINING
LUZON-AB,ABLE-DECK
LUZON-AB,MEDICAL
VISAYAS-MATE,BASIC-TRAINING
VISAYAS-MATE,DECK-OFFICER
VISAYAS-MATE,MEDICAL
VISAYAS-MATE,TANKER
