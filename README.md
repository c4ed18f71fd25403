# Departure board in shadow
Runs new bus predictions beside an information desk's older Go module, which is in desk/.
