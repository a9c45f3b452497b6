# If the arc lamp won't strike, put the mirror back, and then try again or skip the arc.
setup dome "DOME OPEN" cleanup "DOME CLOSE"

while "MORE TARGETS" {
  try {
    setup mirror "MIRROR IN" cleanup "MIRROR OUT"
    setup lamp "ARC LAMP ON" cleanup "ARC LAMP OFF"
    do "EXPOSE ARC"
  } recover {
    retry if "TIME TO SPARE"
    do "LOG NO ARC"
  }
  do "EXPOSE TARGET"
}
do "PARK"
