license_id,site_id,frequency,bandwidth,power
L1,S2,569 MHz,5.38 MHz,20 kW
L2,S1,152480 kHz,12.5 kHz,25 W
L3,S2,0.8015 GHz,10 MHz,57 dBm
L2,S1,190.1 MHz,12500 Hz,25 W
L4,S1,454.025 MHz,25 kHz,100 W
L1,S3,605 MHz,5.38 MHz,1 MW
L2,S4,462.55 MHz,12.5 kHz,5 W
