// The player's own hall.
import ./hall/plan { Hall, first_hall }

pub live hall: Hall = first_hall
