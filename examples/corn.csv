block,rate,yield
North,40,169.9
North,0,139.6
North,80,185.0
North,200,209.2
North,240,221.2
North,160,219.2
North,120,217.9
Middle,80,191.1
Middle,160,201.3
Middle,40,152.1
Middle,120,203.2
Middle,0,126.6
Middle,240,215.9
Middle,200,204.4
South,40,145.5
South,0,119.0
South,160,194.5
South,200,204.0
South,80,174.6
South,120,197.0
South,240,223.8
Creek,120,187.4
Creek,200,197.4
Creek,160,197.6
Creek,80,173.0
Creek,0,111.4
Creek,240,198.2
