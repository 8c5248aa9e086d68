fn main() { Console.print("LAND ON YOUR FEET") }
