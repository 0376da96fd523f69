year,block,rate,yield
2024,North,0,116.1
2024,North,40,145.7
2024,North,80,168.9
2024,North,120,187.9
2024,North,160,194.5
2024,North,200,211.0
2024,North,240,210.3
2024,Middle,0,108.6
2024,Middle,40,141.3
2024,Middle,80,167.5
2024,Middle,120,187.4
2024,Middle,160,200.9
2024,Middle,200,208.3
2024,Middle,240,215.1
2024,South,0,127.5
2024,South,40,150.7
2024,South,80,181.1
2024,South,120,201.3
2024,South,160,208.4
2024,South,200,215.5
2024,South,240,224.4
2025,North,0,113.8
2025,North,40,138.6
2025,North,80,154.3
2025,North,120,161.6
2025,North,160,163.7
2025,North,200,162.5
2025,Middle,0,135.9
2025,Middle,40,161.6
2025,Middle,80,171.2
2025,Middle,120,178.4
2025,Middle,160,186.9
2025,Middle,200,175.1
2025,South,0,131.2
2025,South,40,154.3
2025,South,80,172.1
2025,South,120,176.1
2025,South,160,177.1
2025,South,200,180.3
2026,North,40,159.6
2026,North,80,181.3
2026,North,120,196.6
2026,North,160,203.6
2026,North,200,205.5
2026,North,240,203.9
2026,Middle,40,147.3
2026,Middle,80,173.0
2026,Middle,120,187.0
2026,Middle,160,194.1
2026,Middle,200,198.9
2026,Middle,240,196.2
2026,South,40,146.5
2026,South,80,171.3
2026,South,120,184.6
2026,South,160,190.1
2026,South,200,195.8
2026,South,240,199.0
