# Wire marker print server

Tells cutting machines and planners, over TCP, where to print the identification markers on a wire.

## The protocol
A request is one line, `MARK LABEL LENGTH PITCH`, with the length and the pitch in whole millimeters.
The reply is `OK COUNT WIDTH` and then a line `CENTER TEXT` for each marker, or else one line,
`ERR CODE MESSAGE`.

A marker's text is the label, a space and a check code under the key in `SHOP_KEY`.
