# A made-up catalog for two washers and a dryer.

part P-120 | Drain pump
part G-20 | Pump gasket
part C-5 | Hose clamp
part V-31 | Inlet valve
part V-32 | Inlet valve, quick-connect
part H-7 | Valve harness
part B-40 | Drum belt
part T-61 | Timer | discontinued

kit K-900 | Drain pump kit | holds P-120, G-20:2, C-5:2
kit K-910 | Drum roller pair | holds R-50:2
kit K-920 | Dryer service kit | holds K-910, B-40

notice SN-101 | P-100 -> P-110 | issued 2016-03-01
notice SN-140 | P-110 -> K-900 | models WT500 | issued 2019-08-15
notice SN-141 | P-110 -> P-120 | models WT600 | issued 2019-08-15
notice SN-112 | G-10 -> G-20 | use up
notice SN-150 | V-30 -> V-31 | models WT500, WT600
notice SN-151 | V-30 -> V-32, H-7, C-5:2 | models WT500 | serials C40000..
notice SN-160 | R-50 -> K-910 | models DR200

# A dead end, and a loop.
notice SN-170 | T-60 -> T-61
notice SN-180 | L-70 -> L-71
notice SN-181 | L-71 -> L-70
