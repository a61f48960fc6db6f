# retake
Checks a passport photo's lighting and background, and gives the customer one useful instruction
before the next shot.
