# Books Carried by Donkey

A TCP server that plans which pieces of which books go on a traveling library's memory card.
