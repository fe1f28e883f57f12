.tune { display: grid; padding-block: 3px; text-align: start }
