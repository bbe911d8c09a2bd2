license_id,site_id,frequency,bandwidth
L1,S2,569 MHz,5.38 MHz
L2,S1,152480 kHz,12.5 kHz
L3,S2,0.8015 GHz,10 MHz
L2,S1,190.1 MHz,12500 Hz
L4,S1,454.025 MHz,25 kHz
L1,S3,605 MHz,5.38 MHz
L2,S4,462.55 MHz,12.5 kHz
