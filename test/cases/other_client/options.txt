--client Ben
