# Observe until the list runs out, with an arc exposure before each target.
setup shutter "SHUTTER OPEN" cleanup "SHUTTER CLOSE"

while "MORE TARGETS" as target {
  block calibration {
    setup lamp "ARC LAMP ON" cleanup "ARC LAMP OFF"
    do "EXPOSE ARC"
    if "CLOUDS" { break }
    if "NEEDS REFERENCE" { hand lamp to target }  # Then it stays on for the target, too.
  }
  do "EXPOSE TARGET"
}
do "PARK"
